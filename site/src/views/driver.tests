// Helpers for working the page. Those for reading it are in reader.tests.
import test_tabs { BrowserTab, css, open_tab }
import ../rules/geometry { Point }

pub fn open_eruption(title: Str) -> BrowserTab {
  tab = open_tab("/")
  tab.click(title)
  tab
}

pub const areas_field = "On each line, a thickness in cm and an area in km²"

pub fn open_with_areas(lines: [Text]) -> BrowserTab {
  tab = open_eruption("Your own")
  tab.click("Paste areas")
  tab.paste(areas_field, lines.join("\n"))
  tab.click("Use {lines.size} contours")
  tab
}

// Writes the rules' sample contours as she would paste them.
pub fn as_lines(rows: [(F64, F64)]) -> List<Text> { rows.map(((cm, km2)) => "{cm}, {km2}") }

expect as_lines([(100.0, 4.0), (0.7, 740.0)]) == ["100, 4", "0.7, 740"]

pub fn replace_areas(tab: BrowserTab, lines: [Text]) {
  tab.click("Paste areas")
  tab.paste(areas_field, lines.join("\n"))
  tab.click("Replace the contours that are there")
  tab.click("Use {lines.size.with_noun("contour", "contours")}")
}

pub fn correct_thickness(tab: BrowserTab, from: Str, to: Str) {
  tab.click("Edit the {from} cm contour")
  tab.type("Thickness in cm", to)
  tab.click("Save")
}

pub fn start_drawing(tab: BrowserTab, cm: Str) {
  tab.click("Draw a contour")
  tab.type("New contour, in cm", cm)
}

// The spots are in screen pixels, from the top left corner of the ground.
pub fn click_at(tab: BrowserTab, spots: [Point]) {
  for spot in spots {
    tab.point_at(css(".drawing-surface"), spot.x, spot.y)
    tab.pointer_down()
    tab.pointer_up()
  }
}

// `end` is "Near" or "Far".
pub fn type_limit(tab: BrowserTab, end: Str, text: Str) {
  tab.type("{end} limit, as √area in km", text)
  tab.press("enter")
}

pub fn type_rock_density(tab: BrowserTab, text: Str) {
  tab.type("Rock density in kg/m³", text)
  tab.press("enter")
}

pub fn keep_attempt(tab: BrowserTab) {
  tab.click(css(".attempts button", text: "Keep this attempt"))
}
