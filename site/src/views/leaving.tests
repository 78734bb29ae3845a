import test_tabs { BrowserTab, css, open_tab }
import ./reader { answer, figure, open_with_areas }

with test_tabs

const keep_it = "Keep it and go on"
const discard_it = "Discard it and go on"

fn is_asking(tab: BrowserTab) -> Bool { tab.count(css("dialog")) == 1 }

fn keep_attempt(tab: BrowserTab) {
  tab.click(css(".attempts button", text: "Keep this attempt"))
}

// The attempts' volumes, and then the current one.
fn volumes(tab: BrowserTab) -> List<Text> { tab.texts(figure(".attempts", "Total volume")) }

test "Start over asks, and a study that she keeps then outlasts a reload" {
  tab = open_with_areas(["10, 49", "5, 196", "1, 900"])
  tab.click("Paste readings")
  tab.paste(css("textarea"), "A, 1, 1, 12\nB, 6, 0, 6\nC, 0, -12, 2")
  tab.click("Use 3 readings")
  saved = tab.stored(:local, "notebooks")

  tab.click("Start over")
  expect is_asking(tab)
  if each(true, false) { tab.click("Cancel") } else { tab.press("escape") }
  expect not is_asking(tab) and tab.stored(:local, "notebooks") == saved
  expect answer(tab)[0] == "40.3 million m³"

  tab.click("Start over")
  tab.click(keep_it)
  expect answer(tab) == [] and tab.count(css(".reading")) == 0
  expect tab.texts(css(".attempts strong")) == ["Attempt 1", "As it stands"]

  tab.reload()
  tab.click("Go back to attempt 1")
  expect not is_asking(tab) and answer(tab)[0] == "40.3 million m³"
  expect tab.texts(css(".reading text")) == ["12", "6", "2"]
}

test "going back to an attempt asks, and either way of going on is one step of Undo" {
  tab = open_tab("/")
  keep_attempt(tab)
  tab.click("Drop the 2 cm contour")
  tab.click("Go back to attempt 1")
  expect is_asking(tab)
  tab.click(discard_it)
  expect volumes(tab) == ["152 million m³", "152 million m³"]

  tab.click("Undo")
  tab.click("Go back to attempt 1")
  tab.click(keep_it)
  expect volumes(tab) == ["152 million m³", "144 million m³", "152 million m³"]
  tab.click("Undo")
  expect volumes(tab) == ["152 million m³", "144 million m³"]
}
