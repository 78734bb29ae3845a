import test_tabs { BrowserTab, css, open_blank_tab }
import ./driver { keep_attempt }

with test_tabs

fn with_three_attempts(width: Int = 1300) -> BrowserTab {
  tab = open_blank_tab()
  tab.resize(width, 800)
  tab.visit("/")
  for fit in ["One segment", "Two segments", "Power law"] {
    tab.click(fit)
    keep_attempt(tab)
  }

  tab
}

fn kept(tab: BrowserTab) -> List<Text> {
  tab.texts(css(".attempts strong"))
    .filter_map(it => it.strip_prefix("Attempt ").map(id => Text(id)))
}

// Scrolls to this many pixels above the foot of the page.
fn scroll_to(tab: BrowserTab, above_foot: F64) {
  for pixels in [20_000.0, -above_foot] { tab.scroll_by(css(".attempts table"), 0.0, pixels) }
}

test "a double click on a bin forgets only its attempt, which one Undo brings back" {
  set_time_limit(120s)
  tab = with_three_attempts()
  scroll_to(tab, each(150.0, 0.0))
  tab.double_click("Forget attempt 1")
  expect kept(tab) == ["2", "3"]
  tab.click("Undo")
  expect kept(tab) == ["1", "2", "3"]
}

test "Enter twice on a bin forgets only its attempt, and the keys can go on to the next" {
  set_time_limit(120s)
  tab = with_three_attempts()
  tab.press_in("Forget attempt 1", "enter")
  tab.press("enter")
  expect kept(tab) == ["2", "3"]
  tab.press("ctrl+z")
  expect kept(tab) == ["1", "2", "3"]

  tab.press_in("Forget attempt 1", "enter")
  for key in ["tab", "tab", "enter"] { tab.press(key) }
  expect kept(tab) == ["3"]
}

type Gesture = double_click | double_click_at_foot | enter_twice | space_twice | hold_enter

fn repeat_on(tab: BrowserTab, bin: Str, gesture: Gesture) {
  tab.focus(bin)
  match gesture {
    :double_click | :double_click_at_foot => {
      scroll_to(tab, if gesture == :double_click { 300.0 } else { 0.0 })
      tab.double_click(bin)
    }
    :enter_twice => for _ in 0..2 { tab.press("enter") }
    :space_twice => for _ in 0..2 { tab.press("space") }
    :hold_enter => {
      tab.key_down("enter")
      for _ in 0..3 { tab.key_repeat("enter") }
      tab.key_up("enter")
    }
  }
}

test "however a press on a bin is repeated, it forgets that attempt and changes nothing else" {
  set_time_limit(120s)
  tab = with_three_attempts(width: each(1300, 390))
  gesture = each(Gesture.all)
  saved = tab.stored(:local, "notebooks")
  for id in ["1", "2", "3"] {
    repeat_on(tab, "Forget attempt {id}", gesture)
    expect kept(tab) == ["1", "2", "3"].filter(it => it != id).map(it => Text(it))
    tab.press("ctrl+z")
    expect tab.stored(:local, "notebooks") == saved
    test_tabs.wait(6s)
  }
}

test "she can forget every attempt, one after another, by clicks or by keys" {
  set_time_limit(120s)
  tab = with_three_attempts()
  is_by_keys = each(false, true)
  for id in [1, 3, 2] {
    bin = "Forget attempt {id}"
    expect kept(tab).has("{id}")
    if is_by_keys {
      for _ in 0..40 {
        if tab.is_focused(bin) { break }
        tab.press(if id == 2 { "shift+tab" } else { "tab" })
      }

      tab.press("enter")
    } else {
      tab.click(bin)
    }

    expect not kept(tab).has("{id}")
  }
}
