import test_tabs { BrowserTab, css, open_tab }
import ./reader {
  answer, dense_rock, figure, inverse_square, open_with_areas, type_limit, type_rock_density,
}

with test_tabs

const density = "Density in kg/m³"
const rock_density = "Rock density in kg/m³"
const far_limit = "Far limit, as √area in km"

// Asking for a position moves a test to Chromium, whose fields have an Undo of their own.
fn in_chromium(tab: BrowserTab) -> BrowserTab {
  _ = tab.bounding_box(css("h1"))
  tab
}

fn open_out_to_sea() -> BrowserTab {
  tab = in_chromium(open_tab("/"))
  tab.click("Out to sea")
  tab
}

fn density_and_mass(tab: BrowserTab) -> List<Text> {
  [tab.value(density)] + tab.texts(figure(".mass", "Total mass"))
}

test "after a density is entered, the keys undo and redo both the field and the answer" {
  set_time_limit(120s)
  tab = open_out_to_sea()
  tab.type(density, "1200")
  tab.press("enter")
  expect density_and_mass(tab) == ["1200", "270 million tonnes"]
  tab.press("ctrl+z")
  expect density_and_mass(tab) == ["800", "180 million tonnes"]
  tab.press("ctrl+shift+z")
  expect density_and_mass(tab) == ["1200", "270 million tonnes"]
  tab.press("ctrl+z")
  tab.reload()
  expect density_and_mass(tab) == ["800", "180 million tonnes"]

  type_rock_density(tab, "2700")
  expect dense_rock(tab)[3] == "66.7 million m³"
  tab.press("ctrl+z")
  expect tab.value(rock_density) == "2500" and dense_rock(tab)[3] == "72.1 million m³"
}

test "Ctrl+Z undoes a limit that's entered, but only the typing of one that isn't" {
  set_time_limit(120s)
  tab = in_chromium(open_with_areas(inverse_square))
  tab.click("Power law")
  type_limit(tab, "Far", "300")
  expect answer(tab)[0] == "49.6 million m³"
  tab.press("ctrl+z")
  expect tab.value(far_limit) == "" and answer(tab)[0] == "36.8 million m³"

  tab.type(far_limit, "300")
  for _ in 0..3 { tab.press("ctrl+z") }
  expect tab.value(far_limit) == "" and answer(tab)[0] == "36.8 million m³"
  expect tab.attribute("Power law", "aria-pressed") == "true"
  tab.press("ctrl+shift+z")
  expect tab.value(far_limit) == "300" and answer(tab)[0] == "36.8 million m³"
  tab.press("enter")
  expect answer(tab)[0] == "49.6 million m³"
}

test "an ash density that's refused gets a message with the range" {
  set_time_limit(120s)
  tab = open_tab("/")
  tab.click("Out to sea")
  tab.type(density, each("", "50", "99", "3001", "1.2", "pumice"))
  tab.press(each("enter", "tab"))
  expect tab.screen().contains("from 100 to 3,000 kg/m³")
  expect density_and_mass(tab) == ["800", "180 million tonnes"]

  tab.type(density, "1,200")
  tab.press("enter")
  expect tab.texts(figure(".mass", "Total mass")) == ["270 million tonnes"]
}
