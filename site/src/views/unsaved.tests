import random
import test_tabs { BrowserTab, css, open_tab }
import ./driver { keep_attempt }
import ./reader { answer, april_answer, figure }

with test_tabs

fn warning() -> Text { css("[role=alert]", showing: "A reload will lose") }

fn expect_warning_in_view(tab: BrowserTab) {
  expect tab.count(warning()) == 1 and not tab.is_visible("Dismiss")
  box = tab.bounding_box(warning())
  expect box.y >= 0.0 and box.y + box.height <= 200.0
  expect not box.overlaps(tab.bounding_box(css(".tally")))

  // This fails if anything covers it.
  tab.point_at(warning(), box.width / 2.0, box.height / 2.0)
}

test "from a failed save onward there's a warning in view, until everything is saved" {
  set_time_limit(120s)
  tab = open_tab("/")
  tab.resize(each(1300, 390), 800)
  keep_attempt(tab)
  tab.set_storage_full(true)
  expect tab.count(warning()) == 0
  tab.click("Drop the 2 cm contour")
  expect answer(tab)[0] == "144 million m³"
  expect_warning_in_view(tab)
  expect tab.has_text(warning(), "download the working, or forget attempts to make room")

  keep_attempt(tab)
  expect_warning_in_view(tab)
  tab.scroll_by(warning(), 0.0, 20_000.0)
  expect tab.bounding_box(css(".colophon")).y < 800.0
  expect_warning_in_view(tab)
  for title in ["Out to sea", "The April eruption"] {
    tab.click(title)
    expect_warning_in_view(tab)
  }

  tab.set_storage_full(false)
  tab.click("Restore the 2 cm contour")
  expect tab.count(warning()) == 0
  tab.reload()
  expect answer(tab) == april_answer
  expect tab.texts(figure(".attempts", "Total volume"))
    == ["152 million m³", "144 million m³", "152 million m³"]
}

type Step = fill | free | open_other | weigh | drop | keep | forget | start_over | undo | redo

// Does the step if it can be done, and returns whether it was a change.
fn try_change(tab: BrowserTab, step: Step, count: Int) -> Bool {
  target = match step {
    :weigh => Text("Density in kg/m³")
    :drop => css(".contours tbody tr:first-child .contour-buttons > :first-child")
    :keep => css(".attempts > .toolbar > :first-child")
    :forget => css(".attempts tbody tr:first-child [aria-label^=Forget]")
    :start_over => Text("Start over")
    :undo => Text("Undo")
    :redo => Text("Redo")
    else => return false
  }

  if tab.count(target) == 0 or tab.is_disabled(target) { return false }
  if step == :weigh {
    tab.type(target, "{1000 + count}")
    tab.press("enter")
  } else {
    tab.click(target)
    if tab.count(css("dialog")) > 0 { tab.click("Keep and go on") }
  }

  true
}

fn work_in(tab: BrowserTab) -> List<Text> {
  tab.texts(css(".headline h2, .mass .figure, .attempts small"))
}

// The second tab has only what's saved, which is what a reload would leave her.
test "whatever she does, any change that isn't saved has the warning, and she can't dismiss it" {
  set_time_limit(120s)
  titles = ["The April eruption", "Out to sea"]
  (tab, saved) = (open_tab("/"), open_tab("/"))
  var steps = Step.all[..] + Step.all + Step.all, rng = random.new(each(1, 2, 3))
  rng.shuffle(edit steps)

  var is_full = false, open = 0, is_behind = [false, false]
  for i, step in [Step.fill] + steps {
    if step is :fill | :free {
      is_full = step == :fill
      tab.set_storage_full(is_full)
    } else if step == :open_other {
      open = 1 - open
      for it in [tab, saved] { it.click(titles[open]) }
    } else if try_change(tab, step, i) and not is_full {
      is_behind = [false, false]
      expect work_in(tab) == work_in(saved) and tab.count(warning()) == 0
    }

    // A warning that goes by itself, or that has a button, isn't enough.
    test_tabs.wait(6s)
    is_behind[open] = work_in(tab) != work_in(saved)
    if is_behind.has(true) {
      expect tab.count(warning()) == 1 and not tab.is_visible("Dismiss")
    }
  }
}

test "the unsaved warning stays if another tab saves meanwhile, and neither's work is erased" {
  (tab, other) = (open_tab("/"), open_tab("/"))
  tab.set_storage_full(true)
  keep_attempt(tab)
  tab.set_storage_full(false)
  other.click("One segment")
  theirs = other.stored(:local, "notebooks")
  tab.click("Drop the 2 cm contour")
  expect tab.count(warning()) == 1 and other.count(warning()) == 0
  expect tab.is_visible("Forget attempt 1") and tab.stored(:local, "notebooks") == theirs
}
