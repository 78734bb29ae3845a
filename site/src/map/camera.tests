// What a mouse can do on the map, done with keys alone.
import test_tabs { BrowserTab, css, open_tab }

with test_tabs

const pencil = "Pencil: the arrow keys move it, and Enter adds a point"

fn tab_to(tab: BrowserTab, name: Str) {
  for _ in 0..12 {
    tab.press("tab")
    if tab.is_focused(name) { return }
  }

  panic("Tab doesn't reach it")
}

fn take_pencil(tab: BrowserTab) {
  tab.press_in("Draw a contour", "enter")
  tab.type("New contour, in cm", "5")
  tab_to(tab, pencil)
}

test "a contour can be drawn with the keyboard" {
  set_time_limit(120s)
  tab = open_tab("/")
  tab.click("Last night")
  take_pencil(tab)
  for key in "enter right right enter up up space left left down down enter".words() {
    tab.press(key)
  }

  expect tab.count(css(".map .contour")) == 1
}

test "a reading's site can be found out with the keyboard" {
  tab = open_tab("/")
  tab.focus("Draw a contour")
  tab_to(tab, "Find a reading")
  tab.type("Find a reading", "Site 30")
  expect tab.texts(css(".arithmetic h2")) == ["Ash depth at Site 30"]
}
