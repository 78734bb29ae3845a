import ../rules/caution { Bound }
import ../rules/helpers { bent, inverse_square, mended, steep_ended, study_of }
import ../rules/power_law { End }
import ../rules/segments { Side }
import ../rules/study { FitKind, Study }
import ../rules/units { TypedLimit }
import ../rules/weibull { Shape }
import ../rules/working { with_dropped, work_out }
import ../samples/eruptions { Eruption }
import ./calculator { calculate }
import ./figures { Axis, CurveFact, LineFact }

// Between them, these have every kind of break, and inner lines that thin, stay level and thicken.
// The last two hold less than the least, and more than the most.
fn varied_studies() -> List<Study> {
  outer: List<(F64, F64)> = [(0.8, 100.0), (0.3, 400.0)]
  Eruption.all.map(it => it.first_study())
    + [
      Study { ..study_of(bent), chosen_break: 22.0 },
      Study { ..study_of(bent), chosen_break: 1.0 },
      study_of([(10.0, 4.0), (10.0, 16.0)] + outer),
      study_of([(10.0, 4.0), (14.0, 16.0)] + outer),
      study_of([(10.0, 4.0), (10.0, 16.0), (5.0, 100.0), (1.0, 400.0)]),
      study_of([(10.0, 4.0), (14.0, 16.0), (8.0, 100.0), (1.0, 400.0)]),
      study_of(steep_ended),
      Study { ..study_of(bent + [(5.0, 324.0)]), chosen_break: 18.0 },
      study_of([(10.0, 1.0), (9.0, 400.0), (1.0, 441.0)]),
      study_of([(100.0, 1.0), (90.0, 2.0), (1.0, 4.0), (0.9, 400.0)], fit_kind: :one_segment),
    ]
    + curved_studies()
}

// These have each kind of limit, and each reason that a curve has for giving no volume.
fn curved_studies() -> List<Study> {
  plain = Eruption.all.map(it => it.first_study()) + [study_of(mended), study_of(mended[..3])]
  law = study_of(inverse_square, fit_kind: :power_law)
  [FitKind.power_law, FitKind.weibull].flat_map(fit_kind => plain.map(it => Study {
    ..it,
    fit_kind,
  }))
    + [
      law,
      Study { ..law, near_limit: 0.5, far_limit: 200.0 },
      Study { ..law, near_limit: 3.0, far_limit: 15.0 },
      study_of([(1.0, 100.0), (2.0, 400.0)], fit_kind: :power_law),
    ]
}

fn every_figure(study: Study) -> List<Figure> {
  var all: List<Figure> = [
    :depth(0), :vent_position, :break_position, :break_height, :extrapolated, :total, :density,
    :mass, :change(9_000_000), :typical_miss, :rock_density, :dense_total,
  ]
  for zone in Zone.all {
    all.extend([:portion(zone), :share(zone), :dense_portion(zone)])
  }

  all.append(Bound.all.map(bound => Figure.bound(bound)))
  for side in Side.all {
    all.append(LineFact.all.map(fact => Figure.line(side, fact)))
  }

  all.append(CurveFact.all.map(fact => Figure.curve(fact)))
  all.append(End.all.map(end => Figure.limit(end)))
  for shape in 20..=200 { all.push(:misses(shape)) }
  for it in study.contours {
    all.append(Axis.all.map(axis => Figure.straightened(it.id, axis)))
    all.append(ContourFact.all.map(fact => Figure.contour(it.id, fact)))
    all.extend([:ring(it.id), :miss(it.id)])
  }

  all
}

fn printed(working: Working, figure: Figure) -> Text {
  value_of(working, figure)?.exact.number else panic("a sum uses a number that doesn't exist")
}

fn written_out(working: Working, sum: Sum) -> Text {
  terms = sum.lines.flat_map(line => line)
  terms
    .map(term => match term {
      :words(signs) => signs
      :number(figure) => printed(working, figure)
    })
    .join("")
}

// Returns how many sums there were.
fn key_in_every_sum(study: Study, precision: F64) -> Int {
  working = work_out(study)
  var checked = 0
  for figure in every_figure(study) {
    expect (explain(working, figure) is none) == (value_of(working, figure) is none)
    sum = explain(working, figure)?.sum else continue
    answer = calculate(printed(working, figure))

    tolerance = match figure {
      // A share is a whole percentage, and everything else is printed to six figures.
      :share(_) => 1.0
      // This is a logarithm, so it's the thickness behind it that has those figures.
      :line(_, :own_height) | :miss(_) => precision
      else => precision * answer.abs()
    }

    expect calculate(written_out(working, sum)).is_near(answer, tolerance)
    checked += 1
  }

  checked
}

test "every sum, as printed, gives its answer on a calculator" {
  expect varied_studies().sum(study => key_in_every_sum(study, 5e-5)) > 200

  // Subtracting this outer segment's √areas, 45 and 45.8258, leaves only four of their figures.
  expect key_in_every_sum(Study { ..study_of(steep_ended), chosen_break: 45.0 }, 2e-4) > 40
}

test "a dense-rock sum, as printed, gives its answer to the cubic metre" {
  study = with_dropped(Eruption.april.first_study(), 6, true)
  working = work_out(Study {
    ..study,
    fit_kind: each(FitKind.two_segments, FitKind.weibull),
    rock_density: each(2000, 2711, 3300),
  })

  for figure in Zone.all.map(zone => Figure.dense_portion(zone)) + [Figure.dense_total] {
    sum = explain(working, figure)?.sum else panic("a volume has no sum")
    rounding = if figure == :dense_total { 0.5 } else { 1.0 }
    expect calculate(written_out(working, sum))
      .is_near(calculate(printed(working, figure)), rounding)
  }
}

test "no sum is just another number" {
  for study in varied_studies() {
    working = work_out(study)
    for figure in every_figure(study) {
      sum = explain(working, figure)?.sum else continue
      expect sum.figures().all(it => printed(working, it) != written_out(working, sum))
    }
  }
}

test "a number rests on just the contours that it uses, and a joined line uses them all" {
  study = Study { ..study_of(bent), chosen_break: each(none, some(12.0)) }
  working = work_out(with_dropped(study, 5, true))
  (figure, ids) = each(
    (Figure.line(:inner, :own_thinning), "123"),
    (Figure.line(:outer, :own_thinning), "46"),
    (Figure.portion(:near), "12346"),
    (Figure.portion(:distant), "12346"),
    (Figure.mass, "12346"),
    (Figure.contour(2, :root_area), "2"),
    (Figure.density, ""),
    (Figure.dense_portion(:near), "12346"),
    (Figure.dense_total, "12346"),
    (Figure.rock_density, ""),
  )
  behind = contours_behind(working, figure)
  for id in 1..=6 { expect behind.has(id) == ids.contains("{id}") }
}

test "a break that the page placed rests on every contour" {
  for study in varied_studies().filter(it => it.chosen_break is none) {
    working = work_out(study)
    if working.segments()?.joint() is none { continue }
    expect contours_behind(working, :break_position).size == working.points.size
  }
}

test "following a number's sources never leads back to it" {
  for study in varied_studies() {
    working = work_out(study)
    var waiting = Map.of(every_figure(study), figure => (figure, sources(working, figure)))
    while waiting.size > 0 {
      names = Set.of(waiting.keys())
      waiting.retain((_, needs) => needs.any(it => names.has(it)))
      expect waiting.size < names.size
    }
  }
}

fn key_in_the_volumes(working: Working) {
  figures: List<Figure> = Zone.all.map(zone => Figure.portion(zone))
  for figure in figures
      + (working.segments()?.list() else []).map(it => Figure.line(it.side, :volume)) {
    sum = explain(working, figure)?.sum else panic("a volume has no sum")
    answer = calculate(printed(working, figure))

    // A portion is rounded to a cubic metre.
    expect calculate(written_out(working, sum)).is_near(answer, 0.5 + 2e-4 * answer)
  }
}

test "the volumes under a nearly level line can be keyed in" {
  rows = [(10.0, 0.001), (9.9999, 10_000.0), (5.0, 40_000.0), (2.5, 90_000.0)]
  key_in_the_volumes(work_out(study_of(rows)))
}

test "the volumes can be keyed in even if the line is too thick for any number at the vent" {
  working = work_out(study_of([(20.0, 100.0), (10.0, 400.0), (2.0, 2025.0), (1.0, 2027.7009)]))
  key_in_the_volumes(working)
  expect printed(working, :line(:outer, :vent_thickness)) == "over 1e308"
}

type Power = Int where 0 <= it <= 3
type Gentleness = Int where 0 <= it <= 12

// Every √area has few enough figures to be printed exactly, so only the formula can lose any.
test "a volume's sum can be keyed in, however gentle or steep its line" (
  closeness: [Power; 2],
  gentleness: [Gentleness; 2],
  is_rising: Bool,
  is_one_segment: Bool,
) {
  (before, after) = (0.25 * 0.1.powi(closeness[0]), 0.25 * 0.1.powi(closeness[1]))
  inner_fall = 0.4.powi(gentleness[0]) * (if is_rising { -1.0 } else { 1.0 })
  outer_fall = 0.45.powi(gentleness[1])
  inner = [2.0, 1.0].map(n => (1.0 - n * before, n * inner_fall))
  outer = [0.0, 1.0, 2.0].map(n => (1.0 + n * after, -n * outer_fall))

  spots = if is_one_segment { outer } else { inner + outer }
  study = study_of(spots.map(((x, y)) => (y.exp(), x * x)))
  working = work_out(Study { ..study, chosen_break: 1.0 })
  if working.outcome == :refused(:too_large(:near)) {
    // Followed back to the vent, so steep a line holds over 100,000 km³.
    expect (if is_one_segment { outer_fall / after } else { inner_fall / before }) > 25.0
  } else {
    key_in_the_volumes(working)
  }
}

test "a curve's numbers rest on every kept contour, but a blank limit on just one" {
  (fit_kind, figure, ids) = each(
    (FitKind.power_law, Figure.portion(:near), "12346"),
    (FitKind.power_law, Figure.curve(:coefficient), "12346"),
    (FitKind.power_law, Figure.limit(:near), "1"),
    (FitKind.power_law, Figure.limit(:far), "6"),
    (FitKind.weibull, Figure.curve(:shape), "12346"),
    (FitKind.weibull, Figure.portion(:distant), "12346"),
  )
  behind =
    contours_behind(work_out(with_dropped(study_of(mended, fit_kind: fit_kind), 5, true)), figure)
  for id in 1..=6 { expect behind.has(id) == ids.contains("{id}") }
}

test "n shows its misses beside those of the neighbours that were tried" {
  // These come from another program.
  working = work_out(study_of(mended, fit_kind: :weibull))
  expect sources(working, :curve(:shape)).filter_map(it => value_of(working, it)?.exact.text())
    == ["0.0103041 at n = 0.83", "0.0103023 at n = 0.84", "0.0103897 at n = 0.85"]
  expect sources(work_out(study_of(inverse_square, fit_kind: :weibull)), :curve(:shape))
    == [:misses(20), :misses(21)]
}

test "a power law's volumes can be keyed in, however gentle or steep it is, or close to m = 2" (
  inward: Power,
  outward: Power,
) {
  m = each(0.001, 1.0, 1.999, 1.999999, 2.0, 2.00001, 2.002, 2.02, 7.0)
  scale = each(0.1, 1.0, 100.0)
  rows = [1.0, 1.5, 4.0].map(x => (20.0 * x.pow(-m), (scale * x).powi(2)))
  key_in_the_volumes(work_out(Study {
    ..study_of(rows, fit_kind: :power_law),
    near_limit: TypedLimit.of(scale * 0.5.powi(inward)),
    far_limit: TypedLimit.of(scale * 4.0 * 2.0.powi(outward)),
  }))
}

test "a power law's volumes can be keyed in even if its C is too large for any number" {
  study = study_of([(1000.0, 10_000.0), (0.01, 11_025.0)], fit_kind: :power_law)
  working = work_out(Study { ..study, near_limit: 100.0 })
  expect printed(working, :curve(:coefficient)) == "over 1e308"

  // An m of 236 multiplies the rounding in the logs of the √areas.
  for zone in Zone.all {
    sum = explain(working, :portion(zone))?.sum else panic("a volume has no sum")
    answer = calculate(printed(working, :portion(zone)))
    expect calculate(written_out(working, sum)).is_near(answer, 0.5 + 236.0 * 1e-5 * answer)
  }
}

test "a Weibull curve's volumes can be keyed in, however gentle or steep it is" (
  shape: Shape,
  gentleness: Gentleness,
) {
  (n, fall) = (F64(max(shape, 21)) / 100.0, 4.0 * 0.35.powi(gentleness))
  rows = [0.5, 1.0, 1.25, 1.5].map(x => (x.pow(n - 2.0) * (fall * (1.0 - x.pow(n))).exp(), x * x))
  key_in_the_volumes(work_out(study_of(rows, fit_kind: :weibull)))
}
