import test_tabs { BrowserTab, css, open_tab }
import ../rules/strokes { enclosed }
import ../views/reader { corners_of, figure }

with test_tabs

fn path_of(tab: BrowserTab, selector: Str) -> Text {
  tab.attribute(css(".map {selector}"), "d") else panic("no path")
}

test "the line on the map encloses the area in the table" {
  tab = open_tab("/")
  expect tab.count(css(".map .reading")) == 64

  // The map has ten units to a kilometre.
  expect (enclosed(corners_of(tab, ".map [data-id='4'] .line")) / 100.0).round() == 455.0
  expect tab.texts(figure(".contours", "Area inside the 5 cm contour")) == ["455 km²"]
}

test "the hatching stops at the innermost and outermost contours that are kept" {
  tab = open_tab("/")
  tab.click("Drop the 50 cm contour")
  tab.click("Drop the 1 cm contour")
  expect path_of(tab, ".near") == path_of(tab, "[data-id='2'] .line")
  expect path_of(tab, ".distant").ends_with(path_of(tab, "[data-id='6'] .line"))
}

test "selecting a number lights the contours that it rests on" {
  tab = open_tab("/")
  tab.click(figure(".headline", "Near the vent: volume"))
  expect tab.count(css(".map .lit[data-id]")) == 7
  tab.click(figure(".equations", "Thinning rate of the inner segment"))
  tab.click(css(".sum [data-tip='Sum of squares for the inner segment']"))
  for id in 1..=7 {
    expect (tab.count(css(".map .lit[data-id='{id}']")) == 1) == (id <= 3)
  }
}

test "a contour or a reading can be selected on the map" {
  tab = open_tab("/")
  tab.click(css(".contour-label", text: "5 cm"))
  expect tab.texts(css(".arithmetic .value")) == ["455 km²"]
  tab.click(css(".map :nth-child(30 of .reading) .halo + circle"))
  expect tab.texts(css(".arithmetic h2")) == ["Ash depth at Site 30"]
}

test "the scale bar stays true when the map is zoomed" {
  tab = open_tab("/")
  expect tab.texts(css(".scale-bar")) == ["5 km"]
    and tab.bounding_box(css(".scale-bar")).width == 50.0
  for _ in 0..2 { tab.click("Zoom in") }
  test_tabs.wait(1s)
  expect tab.texts(css(".scale-bar")) == ["2 km"]
    and tab.bounding_box(css(".scale-bar")).width == 80.0
}

test "on the screen, the scale bar is true to the drawing at any width and zoom" {
  set_time_limit(120s)
  tab = open_tab("/")
  tab.set_reduced_motion(true)
  (title, km_across) = each(("The April eruption", 84.0), ("Your own", 80.0))
  tab.click(title)
  for zooms in 0..=4 {
    if zooms > 0 { tab.press_in("Zoom in", "enter") }
    for window in [320, 391, 777, 1101, 1920] {
      tab.resize(window, 800)
      label = tab.texts(css(".scale-bar"))[0].cut(' ').0.to_float() else panic("not a number")
      drawing = tab.bounding_box(css(".map svg[role=group]"))
      spanned = tab.bounding_box(css(".scale-bar")).width / drawing.width * km_across
      expect spanned.is_near(label, label / 100.0)
    }
  }
}
