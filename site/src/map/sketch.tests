import test_tabs { css, open_tab }
import ../views/driver { click_at, open_eruption, start_drawing }
import ../views/reader { answer, area_of }

with test_tabs

const surface = ".drawing-surface"

// Spots round a circle on the screen. The map has ten pixels to a kilometre.
fn circle(radius: F64, count: Size) -> List<Point> {
  centre = geometry.point(300.0, 260.0)
  List.filled_by(
    count,
    i => centre + geometry.polar(radius, (360.0 * F64(i) / F64(count)).to_radians()),
  )
}

test "two contours, one clicked and one traced, give a volume" {
  set_time_limit(120s)
  tab = open_eruption("Last night")
  start_drawing(tab, "20")
  click_at(tab, circle(50.0, 10))
  tab.click("Finish")
  expect area_of(tab, "20 cm").is_near(78.5, 0.5) and answer(tab) == []

  start_drawing(tab, "5")
  stroke = circle(100.0, 36)
  tab.point_at(css(surface), stroke[0].x, stroke[0].y)
  tab.pointer_down()
  for spot in stroke + stroke[..1] { tab.point_at(css(".map"), spot.x, spot.y) }
  tab.pointer_up()
  expect area_of(tab, "5 cm").is_near(314.2, 1.0)

  // T₀ is 80 cm, and k is ln 4 for every 5√π km. That makes 65.39 for true circles, and the
  // short edges of the drawn lines cut a tenth of a percent from it.
  expect answer(tab)[0] == "65.3 million m³"
}

test "the readings that belong inside light up as the thickness is typed" {
  tab = open_eruption("Last night")
  start_drawing(tab, "10")
  depths = tab.texts(css(".reading text"))
  expect tab.texts(css(".reading.lit text"))
    == depths.filter(it => (it.to_float() else 0.0) >= 10.0)
  expect tab.count(css(".reading.lit")) > 0
}

test "a line that's closed before it has a thickness waits for one" {
  tab = open_eruption("Last night")
  start_drawing(tab, "")
  click_at(tab, circle(50.0, 5) + circle(50.0, 1))
  expect tab.is_focused("New contour, in cm") and tab.count(css(".map .handle")) == 5
  tab.type("New contour, in cm", "2.5")
  tab.press("enter")
  expect tab.is_visible("Drop the 2.5 cm contour")
}

test "a line that crosses itself is refused, and can be mended" {
  tab = open_eruption("Last night")
  start_drawing(tab, "5")
  click_at(tab, circle(80.0, 4) + [geometry.point(330.0, 420.0)])
  tab.click("Finish")
  expect tab.has_text(css(".toasts"), "crosses itself") and tab.count(css(".map .contour")) == 0
  tab.click("Take back a point")
  tab.click("Finish")
  expect tab.count(css(".map .contour")) == 1
}

test "a double click makes one point, and two points aren't a contour" {
  tab = open_eruption("Last night")
  start_drawing(tab, "5")
  click_at(tab, circle(80.0, 1) + circle(80.0, 2))
  expect tab.count(css(".map .handle")) == 2
  tab.click("Finish")
  expect tab.has_text(css(".toasts"), "at least three points")
}

test "a half-drawn line goes at Escape, and doesn't follow her to another eruption" {
  tab = open_eruption("Last night")
  start_drawing(tab, "5")
  click_at(tab, circle(80.0, 4))
  if each(true, false) { tab.press("escape") } else { tab.click("Your own") }
  expect tab.count(css(".map .sketch")) == 0
  tab.click("Draw a contour")
  expect tab.count(css(".map .handle")) == 0 and tab.is_disabled("Undo")
}

test "a contour that's drawn while zoomed in has its true area" {
  tab = open_eruption("Last night")
  start_drawing(tab, "20")
  tab.click("Zoom in")
  test_tabs.wait(1s)
  click_at(tab, circle(100.0, 10).map(it => it + geometry.point(500.0, 250.0)))
  tab.click("Finish")
  expect area_of(tab, "20 cm").is_near(78.5, 0.5)
}

test "Undo in the middle of a line takes back a point, and not the contour before it" {
  tab = open_eruption("Last night")
  start_drawing(tab, "20")
  click_at(tab, circle(50.0, 3) + circle(50.0, 1))
  tab.click("Draw a contour")
  click_at(tab, circle(90.0, 2))
  tab.click("Undo")
  expect tab.count(css(".map .handle")) == 1 and tab.count(css(".map .contour")) == 1
}

test "a finger can trace a contour, and carry on after its touch is cut off" {
  set_time_limit(120s)
  tab = test_tabs.open_blank_tab()
  tab.add_touch_screen()
  tab.visit("/")
  tab.click("Last night")
  start_drawing(tab, "5")
  stroke = circle(100.0, 24) + circle(100.0, 1)
  for i, spot in stroke {
    if i == 5 { tab.cancel_touch() }
    if i is 0 | 5 {
      tab.finger_down(css(surface), spot.x, spot.y)
    } else {
      tab.finger_move(css(".map"), spot.x, spot.y)
    }
  }

  tab.finger_up()

  // A test's finger slides in straight lines, so this has 24 sides, and an area of 12r² sin 15°.
  expect area_of(tab, "5 cm").is_near(310.6, 1.0)
}

test "a stroke that just misses its start still closes, and its overshoot is ignored" {
  tab = open_eruption("Last night")
  start_drawing(tab, "5")
  stroke = circle(100.0, 12) + circle(80.0, 12)[..3]
  tab.point_at(css(surface), stroke[0].x, stroke[0].y)
  tab.pointer_down()
  for spot in stroke { tab.point_at(css(".map"), spot.x, spot.y) }
  tab.pointer_up()
  expect area_of(tab, "5 cm").is_near(314.2, 1.0)
}

test "Ctrl+Z in the middle of a line takes back a point, and not its thickness" {
  tab = open_eruption("Last night")
  start_drawing(tab, "5")
  click_at(tab, circle(90.0, 2))
  tab.press("ctrl+z")
  expect tab.count(css(".map .handle")) == 1 and tab.value("New contour, in cm") == "5"
}

test "Undo and Redo step through a line's points, by key or by button, and touch nothing else" {
  set_time_limit(120s)
  tab = open_tab("/")
  tab.click("Drop the 2 cm contour")
  tab.click("Undo")
  start_drawing(tab, "5")
  click_at(tab, circle(90.0, 5))
  drawn = tab.attribute(css(".sketch"), "d")

  var left = 5
  for (step, change) in [("ctrl+z", -1), ("ctrl+shift+z", 1), ("Undo", -1), ("Redo", 1)] {
    for _ in 0..2 {
      if step.has('+') { tab.press(step) } else { tab.click(step) }
      left += change
      expect tab.count(css(".map .handle")) == left
      expect tab.value("New contour, in cm") == "5" and tab.count(css("tr.dropped")) == 0
    }
  }

  expect tab.attribute(css(".sketch"), "d") == drawn

  // With every point back, Redo goes on to the drop that she undid before she began.
  tab.click("Redo")
  expect tab.count(css("tr.dropped")) == 1 and tab.is_disabled("Redo")
}

test "everything that's unfinished waits while she looks at each other eruption" {
  set_time_limit(120s)
  dialogs = ["Paste areas", "Paste readings"]
  tab = open_eruption("Your own")
  for name in dialogs {
    tab.click(name)
    tab.paste(css("textarea"), name)
    tab.press("escape")
  }

  start_drawing(tab, "5")
  click_at(tab, circle(90.0, 3))
  drawn = tab.attribute(css(".sketch"), "d")
  for other in ["The April eruption", "Out to sea", "Phoned in", "Last night"] {
    tab.click(other)
    tab.click("Draw a contour")
    tab.click("Your own")
    expect tab.attribute(css(".sketch"), "d") == drawn and tab.value("New contour, in cm") == "5"
  }

  tab.click("Finish")
  for name in dialogs {
    tab.click(name)
    expect tab.value(css("textarea")) == name
    tab.press("escape")
  }
}
