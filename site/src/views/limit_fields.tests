import test_tabs { BrowserTab, css }
import ../rules/helpers { inverse_square }
import ./driver { as_lines, open_with_areas, type_limit }
import ./reader { answer, figure, sum_lines }

with test_tabs

fn open_power_law() -> BrowserTab {
  tab = open_with_areas(as_lines(inverse_square))
  tab.click("Power law")
  tab
}

fn portions(tab: BrowserTab) -> List<Text> {
  tab.click(figure(".headline", "Total volume"))
  sum_lines(tab)[..3].map(it => it.replace("+ ", "").replace(" m³", ""))
}

test "typed limits change the outer portions, are marked on the plot and can be undone" {
  tab = open_power_law()
  expect tab.texts(css(".limits p")) == [
    "It’s at 1.00 km, half the innermost contour’s √area.",
    "It’s at 60.0 km, three times the outermost contour’s √area.",
  ]
  type_limit(tab, "Near", "0.5")
  type_limit(tab, "Far", "200")
  expect portions(tab) == ["15,090,355", "18,420,681", "18,420,681"]
  expect answer(tab)[0] == "51.9 million m³"
  expect tab.texts(css(".limits .figure")) == ["0.5 km", "200 km"]

  // The hatching stops where the ash does.
  type_limit(tab, "Far", "23")
  (band, mark) = (tab.bounding_boxes(css(".plot .band"))[1], tab.bounding_box(css(".limit.far")))
  expect (band.x + band.width).is_near(mark.x + mark.width / 2.0, 0.1)

  tab.click("Undo")
  expect tab.value("Far limit, as √area in km") == "200"
  for _ in 0..2 { tab.click("Undo") }
  expect answer(tab)[0] == "36.8 million m³" and tab.value("Near limit, as √area in km") == ""
}

test "a limit that's out of range or can't be read gets a message, and changes nothing" {
  (typed, message) = each(
    ("0", "from 0.001 to 100,000 km"),
    ("−5", "from 0.001 to 100,000 km"),
    ("far", "“far” isn’t a number of km."),
    ("1,200", "could be 1200 or 1.200"),
  )
  tab = open_power_law()
  type_limit(tab, "Far", "200")
  saved = tab.stored(:local, "notebooks")
  type_limit(tab, "Far", typed)
  expect tab.screen().contains(message) and tab.stored(:local, "notebooks") == saved
  expect tab.value("Far limit, as √area in km") == "200"
}

test "limits among the contours are nudged, and what she typed outlasts a drop and a reload" {
  tab = open_power_law()
  type_limit(tab, "Near", "3")
  type_limit(tab, "Far", "15")
  expect tab.texts(css(".limits p")) == [
    "It’s at 2.00 km, nudged in to the innermost contour.",
    "It’s at 20.0 km, nudged out to the outermost contour.",
  ]
  expect portions(tab) == ["4,000,000", "18,420,681", "0"] and answer(tab)[0] == "22.4 million m³"
  expect tab.texts(figure(".trials table", "Total volume"))[1] == "19.2 million m³"

  tab.click("Drop the 100 cm contour")
  expect tab.texts(css(".limits p"))[0] == "It’s at 3 km, as you typed it."
  expect portions(tab) == ["6,301,457", "12,875,503", "0"] and answer(tab)[0] == "19.2 million m³"
  tab.reload()
  tab.click("Restore the 100 cm contour")
  expect answer(tab)[0] == "22.4 million m³" and tab.value("Far limit, as √area in km") == "15"
  for end in ["Near", "Far"] { type_limit(tab, end, "") }
  expect answer(tab)[0] == "36.8 million m³"
}

test "a limit that makes the volume too large is named, and can still be changed" {
  tab = open_with_areas(["10, 4", "9, 400"])
  tab.click("Power law")
  type_limit(tab, "Far", "100000")
  expect answer(tab) == [] and tab.has_text(css(".refusal"), "its far limit")
  type_limit(tab, "Far", "")
  expect answer(tab) != []
}
