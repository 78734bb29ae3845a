import test_tabs { BrowserTab, css, open_tab }
import ../rules/geometry { point }
import ../rules/strokes { enclosed }
import ../views/driver { click_at, start_drawing }
import ../views/reader { area_of, corners_of, figure }

with test_tabs

// The first point of a sample's contour is its eastern tip.
const tip = "Move point 1"

fn select_contour() -> BrowserTab {
  tab = open_tab("/")
  tab.resize(1280, 1200)
  tab.click(css(".contour-label", text: "5 cm"))
  tab
}

fn pull_tip_to(tab: BrowserTab, x: F64) {
  tab.hover(tip)
  tab.pointer_down()
  tab.point_at(css(".map"), x, 220.0)
}

test "a point follows the pointer, and the area follows the line" {
  tab = select_contour()
  pull_tip_to(tab, 470.0)
  tab.pointer_up()
  handle = tab.bounding_box(tip)
  expect (handle.x + handle.width / 2.0 - tab.bounding_box(css(".map")).x).is_near(470.0, 1.0)
  drawn = enclosed(corners_of(tab, ".map [data-id='4'] .line")) / 100.0
  expect drawn > 470.0 and area_of(tab, "5 cm") == drawn.round()
  tab.click("Undo")
  expect area_of(tab, "5 cm") == 455.0 and tab.is_disabled("Undo")
}

test "a point can't be pulled through the far side" {
  tab = select_contour()
  pull_tip_to(tab, 20.0)
  tab.pointer_up()
  expect area_of(tab, "5 cm") == 455.0 and tab.is_disabled("Undo")
}

test "Escape puts a point back" {
  tab = select_contour()
  pull_tip_to(tab, 470.0)
  expect area_of(tab, "5 cm") != 455.0
  tab.press("escape")
  tab.pointer_up()
  expect area_of(tab, "5 cm") == 455.0
}

test "the arrow keys move a point" {
  tab = select_contour()
  tab.press_in(tip, "right")
  expect area_of(tab, "5 cm") > 455.0
  tab.press("left")
  expect area_of(tab, "5 cm") == 455.0
}

test "a contour that's selected on the plot can be dropped from the margin" {
  tab = open_tab("/")
  tab.click("The 2 cm contour on the plot")
  tab.click(css(".arithmetic button", text: "Drop"))
  expect tab.texts(css(".contour-label.dropped")) == ["2 cm"]
}

// Nothing else on this map reaches as far as the contour, so the map is framed round it. Its points
// are east, north, west and south of the vent.
fn select_contour_that_fills_the_map() -> BrowserTab {
  tab = open_tab("/")
  tab.resize(1280, 1200)
  tab.click("Your own")
  start_drawing(tab, "5")
  click_at(tab, [
    point(620.0, 262.0), point(420.0, 137.0), point(220.0, 262.0), point(420.0, 387.0),
  ])
  tab.click("Finish")
  tab.click("Paste areas")
  tab.paste(css("textarea"), "50, 10")
  tab.click("Use 1 contour")
  tab.click(figure(".contours", "Area inside the 5 cm contour"))
  tab
}

test "the easternmost point on the map can be moved east" {
  tab = select_contour_that_fills_the_map()
  before = area_of(tab, "5 cm")
  tab.press_in(tip, "right")
  expect area_of(tab, "5 cm") > before
}

test "on every side of the map, a point goes where it's sent and the ground holds still" {
  set_time_limit(120s)
  tab = select_contour_that_fills_the_map()
  for i, outward in ["right", "up", "left", "down"] {
    (name, before) = ("Move point {i + 1}", area_of(tab, "5 cm"))
    tab.hover(name)
    (map, vent, start) =
      (tab.bounding_box(css(".map")), tab.bounding_box(css(".vent")), tab.bounding_box(name))
    (x, y) = (0.9 * start.x + 0.1 * vent.x + 12.0, 0.9 * start.y + 0.1 * vent.y + 12.0)
    tab.pointer_down()
    tab.point_at(css(".map"), x - map.x, y - map.y)
    held = tab.bounding_box(name)
    expect tab.bounding_box(css(".vent")) == vent
    expect (held.x + held.width / 2.0).is_near(x, 1.0)
    expect (held.y + held.height / 2.0).is_near(y, 1.0)
    tab.press("escape")
    tab.pointer_up()

    tab.press_in(name, outward)
    expect area_of(tab, "5 cm") > before
  }
}
