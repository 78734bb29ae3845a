import random
import test_tabs { BrowserTab, css, open_tab }
import ../rules/helpers { inverse_square }
import ./driver { as_lines, open_eruption, open_with_areas, type_limit, type_rock_density }
import ./reader { answer, dense_rock, figure }

with test_tabs

const density = "Density in kg/m³"
const rock_density = "Rock density in kg/m³"
const far_limit = "Far limit, as √area in km"

// Asking for a position moves a test to Chromium, whose fields have an Undo of their own.
fn in_chromium(tab: BrowserTab) -> BrowserTab {
  _ = tab.bounding_box(css("h1"))
  tab
}

fn density_and_mass(tab: BrowserTab) -> List<Text> {
  [tab.value(density)] + tab.texts(figure(".mass", "Total mass"))
}

test "after a density is entered, the keys undo and redo both the field and the answer" {
  set_time_limit(120s)
  tab = in_chromium(open_eruption("Out to sea"))
  tab.type(density, "1200")
  tab.press("enter")
  expect density_and_mass(tab) == ["1200", "270 million tonnes"]
  tab.press("ctrl+z")
  expect density_and_mass(tab) == ["800", "180 million tonnes"]
  tab.press("ctrl+shift+z")
  expect density_and_mass(tab) == ["1200", "270 million tonnes"]
  tab.press("ctrl+z")
  tab.reload()
  expect density_and_mass(tab) == ["800", "180 million tonnes"]

  type_rock_density(tab, "2700")
  expect dense_rock(tab)[3] == "66.7 million m³"
  tab.press("ctrl+z")
  expect tab.value(rock_density) == "2500" and dense_rock(tab)[3] == "72.1 million m³"
}

test "Ctrl+Z undoes a limit that's entered, but only the typing of one that isn't" {
  set_time_limit(120s)
  tab = in_chromium(open_with_areas(as_lines(inverse_square)))
  tab.click("Power law")
  type_limit(tab, "Far", "300")
  expect answer(tab)[0] == "49.6 million m³"
  tab.press("ctrl+z")
  expect tab.value(far_limit) == "" and answer(tab)[0] == "36.8 million m³"

  tab.type(far_limit, "300")
  for _ in 0..3 { tab.press("ctrl+z") }
  expect tab.value(far_limit) == "" and answer(tab)[0] == "36.8 million m³"
  expect tab.attribute("Power law", "aria-pressed") == "true"
  tab.press("ctrl+shift+z")
  expect tab.value(far_limit) == "300" and answer(tab)[0] == "36.8 million m³"
  tab.press("enter")
  expect answer(tab)[0] == "49.6 million m³"
}

test "an ash density that's refused gets a message with the range" {
  set_time_limit(120s)
  tab = open_eruption("Out to sea")
  leaving = each("enter", "tab")
  for typed in ["", "50", "99", "3001", "1.2", "pumice"] {
    expect not tab.screen().contains("from 100 to 3,000 kg/m³")
    tab.type(density, typed)
    tab.press(leaving)
    expect tab.screen().contains("from 100 to 3,000 kg/m³")
    expect density_and_mass(tab) == ["800", "180 million tonnes"]
    tab.click("Dismiss")
    test_tabs.wait(1s)
  }

  tab.type(density, "1,200")
  tab.press("enter")
  expect tab.texts(figure(".mass", "Total mass")) == ["270 million tonnes"]
}

const fields: List<Text> = [density, rock_density, "Near limit, as √area in km", far_limit]

// `leaving` is the key that makes the entry. Undo and Redo are pressed with the focus in a field.
type Step =
  | enter(field: Int, leaving: Text)
  | refuse(field: Int)
  | type_and_undo(field: Int)
  | undo(field: Int)
  | redo(field: Int)
  | undo_in(button: Text)

fn shuffled_steps(seed: u8) -> List<Step> {
  var steps: List<Step> = [:undo_in("Draw a contour"), :undo_in("Paste areas")]
  for field in 0..fields.size {
    steps.extend([:enter(field, "enter"), :enter(field, "tab"), :refuse(field)])
    steps.extend([:type_and_undo(field), :undo(field), :redo(field)])
  }

  var rng = random.new(seed)
  rng.shuffle(edit steps)
  steps
}

// What the saved study holds for each of the fields.
fn saved_entries(tab: BrowserTab) -> List<Text> {
  saved = tab.stored(:local, "notebooks") else panic("nothing is saved")
  ["density", "rock_density", "near_limit", "far_limit"].map(name => {
    rest = saved.cut_text("\"{name}\":").1 else ""
    rest.cut(',').0.cut('}').0.replace("null", "").replace(".0", "")
  })
}

test "whatever she types or undoes, each field that she isn't typing shows what the study holds" {
  set_time_limit(120s)
  tab = in_chromium(open_eruption("Out to sea"))
  tab.click("Power law")
  var versions: List<List<Text>> = [["800", "2500", "", ""]], at = 0
  for i, step in shuffled_steps(each(1, 2, 3)) {
    match step {
      :enter(field, leaving) => {
        var next = copy versions[at]
        next[field] = "{2001 + i}"
        tab.type(fields[field], next[field])
        tab.press(leaving)
        versions = versions[..=at] + [next]
        at += 1
      }
      :refuse(field) => {
        tab.type(fields[field], "pumice")
        tab.press("enter")
        tab.click("Dismiss")
      }
      :type_and_undo(field) => {
        tab.type(fields[field], "2999")
        for _ in 0..4 { tab.press("ctrl+z") }
        expect tab.is_focused(fields[field])
        tab.press("tab")
      }
      :undo(_) if at == 0 => continue
      :undo(field) => {
        tab.press_in(fields[field], "ctrl+z")
        at -= 1
      }
      :redo(field) => {
        tab.press_in(fields[field], "ctrl+shift+z")
        at = min(at + 1, versions.size - 1)
      }
      // Each opens a field that isn't the study's, and that has nothing of its own to undo.
      :undo_in(button) => {
        tab.click(button)
        for _ in 0..2 { tab.press("ctrl+z") }
        tab.press("escape")
      }
    }

    expect fields.map(it => tab.value(it)) == versions[at] and saved_entries(tab) == versions[at]
  }
}

test "Ctrl+Z in a new contour's thickness doesn't reach back to a density" {
  tab = in_chromium(open_eruption("Out to sea"))
  tab.type(density, "1200")
  tab.press("enter")
  tab.click("Draw a contour")
  tab.press("ctrl+z")
  expect density_and_mass(tab) == ["1200", "270 million tonnes"]
  expect tab.is_focused("New contour, in cm")
}

test "with nothing to undo or redo, the keys save nothing, just as the buttons can't" {
  tab = open_tab("/")
  tab.press_in(each(density, "One segment"), each("ctrl+z", "ctrl+shift+z"))
  expect tab.stored(:local, "notebooks") is none
}

test "another tab's density takes the place of one that she's typing" {
  (first, second) = (open_tab("/"), open_tab("/"))
  first.type(density, "12")
  second.type(density, "1100")
  second.press("enter")
  expect density_and_mass(first) == ["1100", "167 million tonnes"]
}
