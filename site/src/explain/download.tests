import ../rules/geometry { polar }
import ../rules/helpers { study_of }
import ../rules/outline { Outline }
import ../rules/study { FitKind, Study }
import ../rules/variants { fits_among, trials }
import ../rules/working { work_out }

// What the download says between its answer and the sentence about the fits, or else its decisions.
fn said_after_the_answer(working: Working) -> Text {
  paragraphs = download_text("", working, fits_among(trials(working))).split_text("\n\n").list()
  end = paragraphs.find(decisions(working)) else panic("no decisions")
  has_volume = working.portions() is not none
  expect paragraphs[end - 1].starts_with("This answer uses") == has_volume
  paragraphs[2..end - Int(has_volume)].join("\n\n")
}

// It takes a cliff and then a long plain for a fit to pass the most.
table Fall | cm: Int {
  slight   | 1
  fair     | 7
  cliff    | 900
  level    | 0
}

type Growth = Int where 1 <= it <= 400
type Spread = Int where 1 <= it <= 5
type Step { fall: Fall, growth: Growth, is_dropped: Bool }
type Steps = List<Step> where 3 <= it.size <= 9

// Whole centimetres and square kilometres give the bounds exactly, with no float.
test "a volume has a caution exactly when its contours are out of order or rule it out" (
  steps: Steps,
  fit_kind: FitKind,
  slip: u8,
  spread: Spread,
) {
  rows = List.filled_by(steps.size, i => {
    slipped = if i == Int(slip) { 10 } else { 1 }
    thickness = slipped * (10 + steps[i + 1..].sum(it => it.fall.cm))
    (thickness, steps[..i + 1].sum(it => Int(it.growth)) * Int(spread).pow(min(i, 7)))
  })

  // They're pasted from the outside in, so that their ids don't give their order.
  var study = study_of(rows.reversed().map(((cm, km2)) => (F64(cm), F64(km2))), fit_kind: fit_kind)
  var kept = List<(Int, Int)>()
  for i, step in steps {
    if step.is_dropped { study.set_dropped(steps.size - i, true) } else { kept.push(rows[i]) }
  }

  working = work_out(study)
  said = said_after_the_answer(working)
  measured = working.portions()?.measured else {
    expect said == ""
    return
  }

  var troubles = "", least = 0, most = 0
  for i in 1..kept.size {
    ((inner_cm, inner_km2), (cm, km2)) = (kept[i - 1], kept[i])
    if cm >= inner_cm {
      troubles += " The {cm.with_commas()} cm contour is no thinner than the one inside."
    }

    least += (km2 - inner_km2) * cm * 10_000
    most += (km2 - inner_km2) * inner_cm * 10_000
  }

  poorly =
    "Caution: The fit follows the contours poorly. Its measured {measured.with_commas()} m³ is"
  hold = "that the rings between them can hold,"
  if not troubles.is_empty() {
    expect said == "Caution:{troubles}"
  } else if measured > most {
    expect said == "{poorly} above the most {hold} {most.with_commas()} m³."
  } else if measured < least {
    expect said == "{poorly} below the least {hold} {least.with_commas()} m³."
  } else {
    expect said == ""
  }
}

type Ring = round_the_vent | far_away | pasted | dropped

// Each ring is wider and thinner than the last. A drawn one encloses another only if they're in the
// same place, and nothing can be told of a pasted one.
test "a caution names each drawn contour that doesn't enclose the kept one inside it" (
  rings: [Ring; 5],
) {
  var study = Study { fit_kind: :one_segment }, inside: Ring? = none, troubles = ""
  for i, ring in rings {
    centre = polar(if ring == :round_the_vent { 0.0 } else { 50.0 }, 0.0)
    outline = Outline.through(List.filled_by(6, k => centre + polar(F64(i + 1), F64(k) * 1.047)))
    cm = 2.pow(5 - i)
    id = study.add(F64(cm), if ring == :pasted { :pasted(outline.area) } else { :drawn(outline) })
    if ring == :dropped {
      study.set_dropped(id, true)
      continue
    }

    if (inside, ring) is (some(:round_the_vent), :far_away) | (some(:far_away), :round_the_vent) {
      troubles += " The {cm} cm contour doesn’t enclose the one inside."
    }

    inside = ring
  }

  expect said_after_the_answer(work_out(study))
    == if troubles.is_empty() { "" } else { "Caution:{troubles}" }
}

test "the download gives a power law's C once, even if it's too steep for its volumes to use it" {
  outer = each((1.0, 40_000.0), (0.01, 11_025.0))
  study = study_of([(1000.0, 10_000.0), outer], fit_kind: :power_law)
  working = work_out(Study { ..study, near_limit: 100.0 })
  lines = download_text("", working, fits_among(trials(working))).lines()
  expect lines.count(it => it == "The power law’s C") == 1
}
