// What a mouse can do on the map, done with keys alone.
import test_tabs { BrowserTab, css, open_tab }
import ../views/driver { open_eruption }

with test_tabs

const pencil = "Pencil: the arrow keys move it, and Enter adds a point"

fn tab_to(tab: BrowserTab, name: Str) {
  for _ in 0..12 {
    tab.press("tab")
    if tab.is_focused(name) { return }
  }

  panic("Tab doesn't reach it")
}

fn take_pencil(tab: BrowserTab) {
  tab.press_in("Draw a contour", "enter")
  tab.type("New contour, in cm", "5")
  tab_to(tab, pencil)
}

test "a contour can be drawn with the keyboard" {
  set_time_limit(120s)
  tab = open_eruption("Last night")
  take_pencil(tab)
  for key in "enter right right enter up up space left left down down enter".words() {
    tab.press(key)
  }

  expect tab.count(css(".map .contour")) == 1
}

test "a reading's site can be found out with the keyboard" {
  tab = open_tab("/")
  tab.focus("Draw a contour")
  tab_to(tab, "Find a reading")
  tab.type("Find a reading", "Site 30")
  expect tab.texts(css(".arithmetic h2")) == ["Ash depth at Site 30"]
}

fn middle_of(tab: BrowserTab, target: Str) -> (F64, F64) {
  (box, map) = (tab.bounding_box(target), tab.bounding_box(css(".map")))
  (x, y) = (box.x + box.width / 2.0 - map.x, box.y + box.height / 2.0 - map.y)
  expect 0.0 <= x <= map.width and 0.0 <= y <= map.height
  (x, y)
}

fn open_zoomed(title: Str, times: Int) -> BrowserTab {
  tab = open_tab("/")
  tab.resize(1280, 1200)
  tab.set_reduced_motion(true)
  tab.click(title)
  for _ in 0..times { tab.press_in("Zoom in", "enter") }
  tab
}

test "at any zoom, the keys draw the contour that clicks at the same spots do" {
  set_time_limit(120s)
  tab = open_zoomed("Last night", each(0, 2))
  take_pencil(tab)
  var spots = List<(F64, F64)>()
  for moves in ["left", "right right right", "up up shift+up", "left left"] {
    for key in moves.words() { tab.press(key) }
    tab.press("enter")
    spots.push(middle_of(tab, pencil))
  }

  tab.press_in("Finish", "enter")
  by_keys = tab.bounding_box(css(".map .contour .line"))
  tab.click("Undo")

  take_pencil(tab)
  for (x, y) in spots {
    tab.point_at(css(".map"), x, y)
    tab.pointer_down()
    tab.pointer_up()
  }

  tab.click("Finish")
  by_clicks = tab.bounding_box(css(".map .contour .line"))
  expect by_keys.x.is_near(by_clicks.x, 1.0) and by_keys.width.is_near(by_clicks.width, 1.0)
  expect by_keys.y.is_near(by_clicks.y, 1.0) and by_keys.height.is_near(by_clicks.height, 1.0)
}

test "on a zoomed map, whatever the keys reach comes into view" {
  set_time_limit(120s)
  tab = open_zoomed("The April eruption", 2)
  for site in [1, 64, 30] {
    tab.type("Find a reading", "Site {site}")
    _ = middle_of(tab, css(".reading.lit .halo"))
  }

  tab.press_in("The 5 cm contour on the plot", "enter")
  for number in [1, 4, 7, 10] {
    tab.focus("Move point {number}")
    _ = middle_of(tab, "Move point {number}")
  }

  take_pencil(tab)
  for _ in 0..19 { tab.press("up") }
  _ = middle_of(tab, pencil)
}
