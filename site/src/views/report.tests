import test_tabs { open_tab }

with test_tabs

test "the download has the answer, what was dropped, and each sum after its sources" {
  tab = open_tab("/")
  tab.click("Drop the 2 cm contour")
  tab.click("Download the working")
  lines = tab.downloads()[0].text().lines()
  expect lines.has(
    "About 144 million m³ of ash fell, weighing 137 million tonnes. 40% of it is extrapolated."
  )
  expect lines.has("2 cm, 1,485.45 km² (dropped)") and lines.has("3 cm, 763.383 km²")

  total = lines.find("Total volume") else panic("no total")
  expect lines[total + 2] == "  = 143,905,646 m³"
  expect lines[..total].has("Thinning rate of the outer segment")
    and lines[total..].has("Total mass")
}

test "with no volume, the download says why" {
  tab = open_tab("/")
  tab.click("Phoned in")
  tab.click("Download the working")
  text = tab.downloads()[0].text()
  expect text.contains("The outer segment doesn’t thin") and not text.contains("Total volume")
}
