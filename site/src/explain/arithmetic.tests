import ../rules/caution { Limit }
import ../rules/fit { Side }
import ../rules/helpers { bent, steep_ended, study_of }
import ../rules/study { Study }
import ../rules/working { with_dropped, work_out }
import ../samples/eruptions { Eruption }
import ./calculator { calculate }
import ./figures { LineFact }

// Between them, these have every kind of break, and inner lines that thin, stay level and thicken.
// The last two hold less than the least, and more than the most.
fn varied_studies() -> List<Study> {
  outer: List<(F64, F64)> = [(0.8, 100.0), (0.3, 400.0)]
  Eruption.all.map(it => it.first_study()) + [
    Study { ..study_of(bent), chosen_break: 22.0 },
    Study { ..study_of(bent), chosen_break: 1.0 },
    study_of([(10.0, 4.0), (10.0, 16.0)] + outer),
    study_of([(10.0, 4.0), (14.0, 16.0)] + outer),
    study_of([(10.0, 4.0), (10.0, 16.0), (5.0, 100.0), (1.0, 400.0)]),
    study_of([(10.0, 4.0), (14.0, 16.0), (8.0, 100.0), (1.0, 400.0)]),
    study_of(steep_ended),
    Study { ..study_of(bent + [(5.0, 324.0)]), chosen_break: 18.0 },
    study_of([(10.0, 1.0), (9.0, 400.0), (1.0, 441.0)]),
    study_of([(100.0, 1.0), (90.0, 2.0), (1.0, 4.0), (0.9, 400.0)], method: :one_segment),
  ]
}

fn every_figure(study: Study) -> List<Figure> {
  var all: List<Figure> = [
    :depth(0), :vent_position, :break_position, :break_height, :extrapolated, :total, :density,
    :mass, :change(9_000_000),
  ]
  for zone in Zone.all { all.extend([:portion(zone), :share(zone)]) }
  all.append(Limit.all.map(limit => Figure.limit(limit)))
  for side in Side.all {
    all.append(LineFact.all.map(fact => Figure.line(side, fact)))
  }

  for it in study.contours {
    all.append(ContourFact.all.map(fact => Figure.contour(it.id, fact)))
    all.push(:ring(it.id))
  }

  all
}

fn printed(working: Working, figure: Figure) -> Text {
  value_of(working, figure)?.exact.number else panic("a sum uses a number that doesn't exist")
}

fn written_out(working: Working, sum: Sum) -> Text {
  terms = sum.lines.flat_map(line => line)
  terms
    .map(term => match term {
      :signs(signs) => signs
      :number(figure) => printed(working, figure)
    })
    .join("")
}

// Returns how many sums there were.
fn key_in_every_sum(study: Study, precision: F64) -> Int {
  working = work_out(study)
  var checked = 0
  for figure in every_figure(study) {
    expect (explain(working, figure) is none) == (value_of(working, figure) is none)
    sum = explain(working, figure)?.sum else continue
    answer = calculate(printed(working, figure))

    tolerance = match figure {
      // A share is a whole percentage, and everything else is printed to six figures.
      :share(_) => 1.0
      // This is a logarithm, so it's the thickness behind it that has those figures.
      :line(_, :own_height) => precision
      else => precision * answer.abs()
    }

    expect calculate(written_out(working, sum)).is_near(answer, tolerance)
    checked += 1
  }

  checked
}

test "every sum, as printed, gives its answer on a calculator" {
  expect varied_studies().sum(study => key_in_every_sum(study, 5e-5)) > 200

  // Subtracting this outer segment's √areas, 45 and 45.8258, leaves only four of their figures.
  expect key_in_every_sum(Study { ..study_of(steep_ended), chosen_break: 45.0 }, 2e-4) > 40
}

test "no sum is just another number" {
  for study in varied_studies() {
    working = work_out(study)
    for figure in every_figure(study) {
      sum = explain(working, figure)?.sum else continue
      expect sum.figures().all(it => printed(working, it) != written_out(working, sum))
    }
  }
}

test "a number rests on just the contours that it uses, and a joined line uses them all" {
  study = Study { ..study_of(bent), chosen_break: each(none, some(12.0)) }
  working = work_out(with_dropped(study, 5, true))
  (figure, ids) = each(
    (Figure.line(:inner, :own_thinning), "123"),
    (Figure.line(:outer, :own_thinning), "46"),
    (Figure.portion(:near), "12346"),
    (Figure.portion(:distant), "12346"),
    (Figure.mass, "12346"),
    (Figure.contour(2, :root_area), "2"),
    (Figure.density, ""),
  )
  behind = contours_behind(working, figure)
  for id in 1..=6 { expect behind.has(id) == ids.contains("{id}") }
}

test "a break that the page placed rests on every contour" {
  for study in varied_studies().filter(it => it.chosen_break is none) {
    working = work_out(study)
    if working.fit()?.joint() is none { continue }
    expect contours_behind(working, :break_position).size == working.points.size
  }
}

test "following a number's sources never leads back to it" {
  for study in varied_studies() {
    working = work_out(study)
    var waiting = Map.of(every_figure(study), figure => (figure, sources(working, figure)))
    while waiting.size > 0 {
      names = Set.of(waiting.keys())
      waiting.retain((_, needs) => needs.any(it => names.has(it)))
      expect waiting.size < names.size
    }
  }
}

fn key_in_the_volumes(working: Working) {
  figures: List<Figure> = Zone.all.map(zone => Figure.portion(zone))
  for figure in figures
      + (working.fit()?.segments() else []).map(it => Figure.line(it.side, :volume)) {
    sum = explain(working, figure)?.sum else panic("a volume has no sum")
    answer = calculate(printed(working, figure))

    // A portion is rounded to a cubic metre.
    expect calculate(written_out(working, sum)).is_near(answer, 0.5 + 2e-4 * answer)
  }
}

test "the volumes under a nearly level line can be keyed in" {
  rows = [(10.0, 0.001), (9.9999, 10_000.0), (5.0, 40_000.0), (2.5, 90_000.0)]
  key_in_the_volumes(work_out(study_of(rows)))
}

test "so can those under a line that would be too thick for any number at the vent" {
  working = work_out(study_of([(20.0, 100.0), (10.0, 400.0), (2.0, 2025.0), (1.0, 2027.7009)]))
  key_in_the_volumes(working)
  expect printed(working, :line(:outer, :vent_thickness)) == "over 1e308"
}

type Power = Int where 0 <= it <= 3
type Gentleness = Int where 0 <= it <= 12

// Every √area has few enough figures to be printed exactly, so only the formula can lose any.
test "a volume's sum can be keyed in, however gentle or steep its line" (
  closeness: [Power; 2],
  gentleness: [Gentleness; 2],
  is_rising: Bool,
  is_one_segment: Bool,
) {
  (before, after) = (0.25 * 0.1.powi(closeness[0]), 0.25 * 0.1.powi(closeness[1]))
  inner_fall = 0.4.powi(gentleness[0]) * (if is_rising { -1.0 } else { 1.0 })
  outer_fall = 0.45.powi(gentleness[1])
  inner = [2.0, 1.0].map(n => (1.0 - n * before, n * inner_fall))
  outer = [0.0, 1.0, 2.0].map(n => (1.0 + n * after, -n * outer_fall))

  spots = if is_one_segment { outer } else { inner + outer }
  study = study_of(spots.map(((x, y)) => (y.exp(), x * x)))
  working = work_out(Study { ..study, chosen_break: 1.0 })
  if working.outcome == :refused(:too_large(:near)) {
    // Followed back to the vent, so steep a line holds over 100,000 km³.
    expect (if is_one_segment { outer_fall / after } else { inner_fall / before }) > 25.0
  } else {
    key_in_the_volumes(working)
  }
}
