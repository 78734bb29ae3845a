import test_tabs { BrowserTab, css, open_tab }

with test_tabs

fn open_on(title: Str) -> BrowserTab {
  tab = open_tab("/")
  tab.click(title)
  tab
}

test "correcting a thickness keeps the area that another tab corrected meanwhile" {
  (first, second) = (open_on("Phoned in"), open_on("Phoned in"))
  for tab in [first, second] { tab.click("Edit the 7 cm contour") }
  second.type("Area in km²", "800")
  second.click("Save")
  first.type("Thickness in cm", "0.7")
  first.click("Save")
  expect first.texts(css(".contours .figure"))[20..22] == ["0.7 cm", "800 km²"]
}

test "Start over can still be undone after another tab has changed another eruption" {
  (first, second) = (open_on("Phoned in"), open_on("Out to sea"))
  first.click("Drop the 7 cm contour")
  first.click("Start over")
  second.click("Drop the 8 cm contour")
  first.click("Undo")
  expect first.count(css("tr.dropped")) == 1 and second.count(css("tr.dropped")) == 1
}
