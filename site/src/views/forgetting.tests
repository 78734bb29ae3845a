import test_tabs { BrowserTab, css, open_blank_tab }

with test_tabs

fn with_three_attempts(width: Int = 1300) -> BrowserTab {
  tab = open_blank_tab()
  tab.resize(width, 800)
  tab.visit("/")
  for fit in ["One segment", "Two segments", "Power law"] {
    tab.click(fit)
    tab.click(css(".attempts button", text: "Keep this attempt"))
  }

  tab
}

fn kept(tab: BrowserTab) -> List<Text> {
  tab.texts(css(".attempts strong"))
    .filter_map(it => it.strip_prefix("Attempt ").map(id => Text(id)))
}

// Scrolls to this many pixels above the foot of the page.
fn scroll_to(tab: BrowserTab, above_foot: F64) {
  for pixels in [20_000.0, -above_foot] { tab.scroll_by(css(".attempts table"), 0.0, pixels) }
}

test "a double click on a bin forgets only its attempt, which one Undo brings back" {
  set_time_limit(120s)
  tab = with_three_attempts()
  scroll_to(tab, each(150.0, 0.0))
  tab.double_click("Forget attempt 1")
  expect kept(tab) == ["2", "3"]
  tab.click("Undo")
  expect kept(tab) == ["1", "2", "3"]
}

test "so does pressing Enter twice, and she can go on to the next by keys alone" {
  set_time_limit(120s)
  tab = with_three_attempts()
  tab.press_in("Forget attempt 1", "enter")
  tab.press("enter")
  expect kept(tab) == ["2", "3"]
  tab.press("ctrl+z")
  expect kept(tab) == ["1", "2", "3"]

  tab.press_in("Forget attempt 1", "enter")
  for key in ["tab", "tab", "enter"] { tab.press(key) }
  expect kept(tab) == ["3"]
}
