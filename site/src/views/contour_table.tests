import test_tabs { css, open_tab }
import ./driver { open_eruption }
import ./reader { answer, april_answer, figure, sum_lines }

with test_tabs

test "each row has its contour's thickness and area, and their root and logarithm" {
  tab = open_eruption("Phoned in")
  cells = tab.texts(css(".contours .figure"))
  expect cells.size == 24
  expect cells[..8] == ["30 cm", "14 km²", "3.74 km", "3.40", "15 cm", "38 km²", "6.16 km", "2.71"]
}

test "dropping a contour changes the answer, and restoring it brings back the whole page" {
  tab = open_tab("/")
  tab.click(figure(".headline", "Total volume"))
  earlier = tab.texts(css("main"))
  tab.click("Drop the 2 cm contour")
  expect sum_lines(tab).last() == "= 143,905,646 m³"
  expect tab.texts(css(".dropped .figure")).first() == "2 cm"
  tab.click("Restore the 2 cm contour")
  expect tab.texts(css("main")) == earlier
}

test "a contour that's restored after a reload gives the same answer to the cubic metre" {
  tab = open_tab("/")
  tab.click("Drop the 2 cm contour")
  tab.reload()
  tab.click("Restore the 2 cm contour")
  tab.click(figure(".headline", "Total volume"))
  expect sum_lines(tab).last() == "= 151,759,435 m³"
}

test "correcting the slip that was phoned in gives a volume" {
  tab = open_eruption("Phoned in")
  tab.click("Edit the 7 cm contour")
  tab.type("Thickness in cm", "0.7")
  tab.type("Area in km²", "800")
  tab.click("Save")
  expect answer(tab)[0] == "34.3 million m³"
}

test "a thickness that makes no sense isn't saved" {
  tab = open_tab("/")
  tab.click("Edit the 2 cm contour")
  tab.type("Thickness in cm", each("", "0", "deep"))
  tab.click("Save")
  tab.click("Cancel")
  expect answer(tab) == april_answer and tab.is_disabled("Undo")
}

test "a deletion can be undone and redone, and so can starting over" {
  tab = open_tab("/")
  tab.click("Edit the 2 cm contour")
  tab.click("Delete")
  without = answer(tab)
  expect without != april_answer
  tab.press("ctrl+z")
  expect answer(tab) == april_answer
  tab.click("Redo")
  expect answer(tab) == without
  tab.click("Start over")
  tab.click("Discard and go on")
  expect answer(tab) == april_answer
  tab.click("Undo")
  expect answer(tab) == without
}

test "each eruption keeps its own changes and its own history" {
  tab = open_tab("/")
  tab.click("Drop the 5 cm contour")
  tab.click("Out to sea")
  expect tab.is_visible("Drop the 5 cm contour") and tab.is_disabled("Undo")
  tab.click("The April eruption")
  tab.click("Undo")
  expect answer(tab) == april_answer
}

test "two tabs share their work, and neither can undo over the other" {
  (first, second) = (open_tab("/"), open_tab("/"))
  first.click("Drop the 2 cm contour")
  second.click("Drop the 3 cm contour")
  expect first.count(css("tr.dropped")) == 2 and second.count(css("tr.dropped")) == 2
  expect first.is_disabled("Undo")
}

test "saved work that can't be read leaves the page usable" {
  tab = open_tab("/")
  tab.store(:local, "notebooks", `{"notebooks": {"april": {"study": {"density": -4}}}}`)
  tab.reload()
  expect answer(tab) == april_answer
}

test "the readings that contradict the hurried contour light up on the map" {
  tab = open_tab("/")
  tab.click(figure(".contours", "On the wrong side of the 2 cm contour"))
  lit = tab.texts(css(".reading.lit text"))
  expect lit.size >= 5 and lit.all(depth => depth.starts_with("1."))
  expect tab.texts(css(".arithmetic .value")) == ["{lit.size} readings"]
  expect tab.texts(css(".counted .figure")) == lit.map(depth => "{depth} cm")
}

test "the table points out the contour that was phoned in wrongly" {
  tab = open_eruption("Phoned in")
  expect tab.texts(css(".check")) == ["No thinner than the one inside"]
  expect tab.texts(css("tr:has(.check) .figure")).first() == "7 cm"
}
