import test_tabs { BrowserTab, css, open_blank_tab, open_tab }
import ../views/reader { answer, april_answer, coordinate, figure, sum_lines }

with test_tabs

const grip = ".break .grip"

fn position(tab: BrowserTab) -> Text {
  tab.texts(figure(".fit", "The break between the segments"))[0]
}

// Takes hold of the break, and moves it to one of the axis's ticks without letting go.
fn pull_to(tab: BrowserTab, tick: Str) {
  tab.point_at(css(grip), 38.0, 12.0)
  tab.pointer_down()
  tab.point_at(css(".plot svg"), coordinate(tab, css(".plot .across text", text: tick), "x"), 40.0)
}

test "the answer follows the break as it's dragged, and one Undo takes it all back" {
  tab = open_tab("/")
  tab.click(figure(".headline", "Total volume"))
  pull_to(tab, "25")
  expect position(tab) == "25.0 km" and tab.count(css(".dot.outer")) == 3
  tab.pointer_up()
  expect sum_lines(tab).last() == "= 150,136,963 m³"
  tab.click("Undo")
  expect answer(tab) == april_answer and tab.is_disabled("Undo")
}

test "Escape or Undo abandons a drag" {
  tab = open_tab("/")
  pull_to(tab, "25")
  tab.press(each("escape", "ctrl+z"))
  tab.point_at(css(".plot svg"), 500.0, 40.0)
  tab.pointer_up()
  expect position(tab) == "17.1 km" and tab.is_disabled("Undo")
}

test "a click on the break doesn't pin it" {
  tab = open_tab("/")
  tab.click(css(grip))
  expect tab.is_disabled("Undo")
}

test "a finger can drag the break, and a touch that's cut off leaves it where it was" {
  tab = open_blank_tab()
  tab.add_touch_screen()
  tab.visit("/")
  tab.finger_down(css(grip), 38.0, 12.0)
  tab.finger_move(css(".plot svg"), 450.0, 40.0)
  expect tab.count(css(".dot.outer")) == 2
  tab.cancel_touch()
  expect position(tab) == "17.1 km" and tab.is_disabled("Undo")
}

test "the break stops where a segment has two contours left, and can be handed back" {
  tab = open_tab("/")
  pull_to(tab, "0")
  tab.pointer_up()
  expect position(tab) == "11.8 km" and tab.count(css(".dot.outer")) == 5
  tab.click("Let the page place it")
  expect position(tab) == "17.1 km"
}

test "the keys move the break" {
  tab = open_tab("/")
  tab.press_in("Break between the segments", "right")
  expect position(tab) == "17.6 km"
  tab.press("end")
  expect position(tab) == "38.5 km"
}

test "a break that's pushed aside by a dropped contour goes back when that's restored" {
  tab = open_tab("/")
  pull_to(tab, "35")
  tab.pointer_up()
  earlier = tab.texts(css("main"))
  tab.click("Drop the 1 cm contour")
  expect position(tab) == "27.6 km"
  expect tab.has_text(css(".fit"), "as near to your choice as it can be")
  tab.click("Restore the 1 cm contour")
  expect tab.texts(css("main")) == earlier
}
