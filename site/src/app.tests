import test_tabs { css, open_tab }

with test_tabs

test "each eruption has its own answer, or its own reason for none" {
  tab = open_tab("/")
  expect tab.texts(css(".headline h2"))
    == ["About 152 million m³ of ash fell. 42% of it lies where nobody measured."]
  tab.click("Phoned in")
  expect tab.texts(css(".headline h2")) == ["No volume can be given."]
  expect tab.has_text(css(".refusal"), "The outer segment doesn’t thin with distance.")
  tab.click("Last night")
  expect tab.has_text(css(".refusal"), "at least two contours")
}
