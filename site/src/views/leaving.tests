import random
import test_tabs { BrowserTab, css, open_tab }
import ./driver { keep_attempt, open_eruption, open_with_areas }
import ./reader { answer, figure }

with test_tabs

const keep_it = "Keep and go on"
const discard_it = "Discard and go on"

fn is_asking(tab: BrowserTab) -> Bool { tab.count(css("dialog")) == 1 }

// The attempts' volumes, and then the current one.
fn volumes(tab: BrowserTab) -> List<Text> { tab.texts(figure(".attempts", "Total volume")) }

test "Start over asks, and a study that she keeps then outlasts a reload" {
  tab = open_with_areas(["10, 49", "5, 196", "1, 900"])
  tab.click("Paste readings")
  tab.paste(css("textarea"), "A, 1, 1, 12\nB, 6, 0, 6\nC, 0, -12, 2")
  tab.click("Use 3 readings")
  saved = tab.stored(:local, "notebooks")

  tab.click("Start over")
  expect is_asking(tab)
  if each(true, false) { tab.click("Cancel") } else { tab.press("escape") }
  expect not is_asking(tab) and tab.stored(:local, "notebooks") == saved
  expect answer(tab)[0] == "40.3 million m³"

  tab.click("Start over")
  tab.click(keep_it)
  expect answer(tab) == [] and tab.count(css(".reading")) == 0
  expect tab.texts(css(".attempts strong")) == ["Attempt 1", "As it stands"]

  tab.reload()
  tab.click("Go back to attempt 1")
  expect not is_asking(tab) and answer(tab)[0] == "40.3 million m³"
  expect tab.texts(css(".reading text")) == ["12", "6", "2"]
}

test "going back to an attempt asks, and either way of going on is one step of Undo" {
  tab = open_tab("/")
  keep_attempt(tab)
  tab.click("Drop the 2 cm contour")
  tab.click("Go back to attempt 1")
  expect is_asking(tab)
  tab.click(discard_it)
  expect volumes(tab) == ["152 million m³", "152 million m³"]

  tab.click("Undo")
  tab.click("Go back to attempt 1")
  tab.click(keep_it)
  expect volumes(tab) == ["152 million m³", "144 million m³", "152 million m³"]
  tab.click("Undo")
  expect volumes(tab) == ["152 million m³", "144 million m³"]
}

test "readings with no contours can be kept too, and Enter keeps them" {
  tab = open_eruption("Your own")
  tab.click("Paste readings")
  tab.paste(css("textarea"), "A, 1, 1, 12")
  tab.click("Use 1 reading")
  tab.click("Start over")
  tab.press("enter")
  expect tab.count(css(".reading")) == 0
  tab.click("Go back to attempt 1")
  expect tab.texts(css(".reading text")) == ["12"]
}

test "Cancel leaves her selection, and Undo isn't heard while she's asked" {
  tab = open_tab("/")
  keep_attempt(tab)
  tab.click("Drop the 2 cm contour")
  tab.click(figure(".headline", "Total volume"))
  tab.click("Go back to attempt 1")
  tab.press("ctrl+z")
  tab.press("escape")
  expect tab.texts(css(".arithmetic .value")) == ["144 million m³"]
}

test "a drawn starting study is still known for one after a reload" {
  tab = open_tab("/")
  tab.click("Drop the 2 cm contour")
  tab.click("Start over")
  tab.click(keep_it)
  tab.reload()
  tab.click("Go back to attempt 1")
  expect not is_asking(tab) and answer(tab)[0] == "144 million m³"
}

test "Start over's question is withdrawn if another tab changes that eruption, and only then" {
  (first, second) = (open_tab("/"), open_tab("/"))
  first.click("Drop the 2 cm contour")
  first.click("Start over")
  second.click("Phoned in")
  second.click("Drop the 7 cm contour")
  expect is_asking(first)
  second.click("The April eruption")
  second.click("Drop the 3 cm contour")
  expect not is_asking(first) and first.count(css("tr.dropped")) == 2
}

type Press = keep | discard | cancel
type Step = weigh(is_heavy: Bool) | refit | keep | forget | start_over(Press) | go_back(Press)

// Two decisions are enough to tell studies apart.
type Choices { density: Int = 800, is_one_segment: Bool = true }

fn choices_in(row: Str) -> Choices {
  density = [700, 800, 900].first_where(it => row.contains("Density {it}")) else panic("no density")
  Choices { density, is_one_segment: row.contains("One segment") }
}

// Every kind of step several times over, in an order that the seed picks.
fn shuffled_steps(seed: u8) -> List<Step> {
  var steps = List<Step>(), rng = random.new(seed)
  for press in Press.all[..] + Press.all {
    steps.extend([:weigh(true), :weigh(false), :refit, :refit, :keep, :forget, :forget])
    steps.extend([:start_over(press), :go_back(press)])
  }

  rng.shuffle(edit steps)
  steps
}

test "whatever she has done, a study that isn't kept goes only if she discards it" {
  set_time_limit(120s)
  tab = open_eruption("Out to sea")
  keep_attempt(tab)
  tab.click("Two segments")
  var current = Choices { is_one_segment: false }, kept: List<Choices> = [Choices {}]
  for step in shuffled_steps(each(1, 2, 3)) {
    match step {
      :weigh(is_heavy) => {
        current.density = if is_heavy { 900 } else { 700 }
        tab.type("Density in kg/m³", "{current.density}")
        tab.press("enter")
      }
      :refit => {
        current.is_one_segment = not current.is_one_segment
        tab.click(if current.is_one_segment { "One segment" } else { "Two segments" })
      }
      :keep if kept.has(current) => continue
      :keep => {
        kept.push(current)
        keep_attempt(tab)
      }
      :forget if kept.size == 1 => continue
      :forget => {
        kept.remove(0)
        tab.click(css(".attempts tbody tr:first-child [aria-label^=Forget]"))
      }
      :start_over(_) if current == Choices {} => continue
      :start_over(press) | :go_back(press) => {
        (button, next) = if step is :start_over(_) {
          (Text("Start over"), Choices {})
        } else {
          (css(".attempts tbody tr:first-child [aria-label^=Go]"), kept[0])
        }

        tab.click(button)
        is_unkept = current != Choices {} and not kept.has(current)
        expect is_asking(tab) == is_unkept
        if is_unkept {
          tab.click([keep_it, discard_it, "Cancel"][Int(press)])
          if press == :keep { kept.push(current) }
          if press != :cancel { current = next }
        } else {
          current = next
        }
      }
    }

    expect tab.texts(css(".attempts small")).map(row => choices_in(row)) == kept + [current]
  }
}
