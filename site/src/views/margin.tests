import test_tabs { css, open_tab }
import ./driver { open_eruption }
import ./reader { figure, sum_lines }

with test_tabs

test "the total's sum is its three portions, which light up" {
  tab = open_tab("/")
  expect tab.count(css(".source")) == 0
  tab.click(figure(".headline", "Total volume"))
  expect sum_lines(tab)
    == ["42,438,801 m³", "+ 88,672,736 m³", "+ 20,647,898 m³", "= 151,759,435 m³"]
  expect tab.texts(css(".headline .source")) == ["42 million m³", "89 million m³", "21 million m³"]
}

test "a source can be followed, and the way back is kept" {
  tab = open_tab("/")
  tab.click(figure(".headline", "Total volume"))
  tab.click("42,438,801 m³")
  expect tab.texts(css(".arithmetic h2")) == ["Near the vent: volume"]
  expect tab.is_visible("Rests on the 50, 20, 10, 5, 3, 2 and 1 cm contours.")
  tab.click("Back")
  expect tab.texts(css(".arithmetic h2")) == ["Total volume"] and not tab.is_visible("Back")
}

test "the selection goes when it's closed, or when another eruption is opened" {
  tab = open_tab("/")
  tab.click(figure(".headline", "The share that nobody measured"))
  expect sum_lines(tab) == ["28% + 14%", "= 42%"]
  tab.click(each("Close the arithmetic", "Out to sea"))
  expect sum_lines(tab) == [] and tab.count(css(".source")) == 0
}

test "with one segment, the volume between the contours shows the sum that gives it" {
  tab = open_eruption("Out to sea")
  expect tab.texts(figure(".headline", "Total volume")) == ["225 million m³"]
  tab.click(figure(".headline", "Between the contours: volume"))
  lines = sum_lines(tab)
  expect lines.first()?.starts_with("2 × ") == true and lines.last() == "= 54,379,518 m³"
  expect tab.has_text(css(".workings .formula"), "2T₀ ÷ k²")
  expect tab.is_visible("Rests on the 10, 8, 6 and 5 cm contours.")
}

test "a selected number that a change takes away is said to have gone, and Undo brings it back" {
  tab = open_tab("/")
  tab.click(figure(".fit", "The break between the segments"))
  tab.click("One segment")
  expect tab.texts(css(".arithmetic h2, .arithmetic .value")) == ["That number has gone"]
  tab.click("Undo")
  expect tab.texts(css(".arithmetic h2, .arithmetic .value"))
    == ["The break between the segments", "17.1 km"]
}
