import test_tabs { BrowserTab, css, open_tab }
import ./reader { answer, april_answer, figure }

with test_tabs

fn warning() -> Text { css("[role=alert]", showing: "A reload will lose") }

fn keep(tab: BrowserTab) {
  tab.click(css(".attempts button", text: "Keep this attempt"))
}

fn expect_warning_in_view(tab: BrowserTab) {
  expect tab.count(warning()) == 1 and not tab.is_visible("Dismiss")
  box = tab.bounding_box(warning())
  expect box.y >= 0.0 and box.y + box.height <= 200.0
  expect not box.overlaps(tab.bounding_box(css(".tally")))

  // This fails if anything covers it.
  tab.point_at(warning(), box.width / 2.0, box.height / 2.0)
}

test "from a failed save onward there's a warning in view, until everything is saved" {
  set_time_limit(120s)
  tab = open_tab("/")
  tab.resize(each(1300, 390), 800)
  keep(tab)
  tab.set_storage_full(true)
  expect tab.count(warning()) == 0
  tab.click("Drop the 2 cm contour")
  expect answer(tab)[0] == "144 million m³"
  expect_warning_in_view(tab)
  expect tab.has_text(warning(), "download the working, or forget attempts to make room")

  keep(tab)
  expect_warning_in_view(tab)
  tab.scroll_by(warning(), 0.0, 20_000.0)
  expect tab.bounding_box(css(".colophon")).y < 800.0
  expect_warning_in_view(tab)
  for title in ["Out to sea", "The April eruption"] {
    tab.click(title)
    expect_warning_in_view(tab)
  }

  tab.set_storage_full(false)
  tab.click("Restore the 2 cm contour")
  expect tab.count(warning()) == 0
  tab.reload()
  expect answer(tab) == april_answer
  expect tab.texts(figure(".attempts", "Total volume"))
    == ["152 million m³", "144 million m³", "152 million m³"]
}
