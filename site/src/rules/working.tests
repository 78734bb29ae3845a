import ./helpers { bent, by_rings, inverse_square, mended, steep_ended, study_of }
import ./line { Line }
import ./printing { significant }

fn total_of(study: Study) -> F64 { F64(work_out(study).cubic_metres() else panic("no volume")) }

test "one segment gives Pyle's 2T₀/k²" {
  // T₀ is 1.28 m, and k is ln 2 for every 2,000 m.
  expected = 2.0 * 1.28 / (2.0.ln() / 2000.0).powi(2)
  expect total_of(study_of(bent[..3], fit_kind: :one_segment)).is_near(expected, 2.0)
}

test "two segments that meet give Fierstein and Nathenson's volume" {
  (k, k1, x) = (2.0.ln() / 2000.0, 2.0.ln() / 10_000.0, 8000.0)
  bend = (k1 * x + 1.0) / (k1 * k1) - (k * x + 1.0) / (k * k)
  expected = 2.0 * 1.28 / (k * k) + 2.0 * 1.28 * bend * (-k * x).exp()
  expect total_of(study_of(bent)).is_near(expected, 2.0)
}

test "the portions are divided at the innermost and outermost contours" {
  // These come from Simpson's rule, in another program.
  expect work_out(study_of(bent)).portions()
    == Portions { near: 3_270_011, measured: 49_659_012, distant: 15_127_220 }
}

test "mass is volume times her density" {
  working = work_out(Study { ..study_of(bent), density: 850 })
  expect working.kilograms() == 68_056_243 * 850
}

test "an outer segment that's level or thickens gives no volume" {
  outermost = each(4.0, 9.0)
  study = study_of(bent[..3] + [(4.0, 324.0), (4.0, 784.0), (outermost, 1444.0)])
  expect work_out(study).outcome == :refused(:does_not_thin)
}

test "outer contours that don't thin give no volume, even though the joined line does thin" {
  rows = [(40.0, 25.0), (20.0, 100.0), (10.0, 225.0), (2.0, 400.0), (each(2.0, 2.1), 900.0)]
  working = work_out(study_of(rows))
  some(:two(_, outer, joint)) = working.segments() else panic("no break")
  expect joint.x == 20.0 and outer.line.thinning > 0.0
  expect working.outcome == :refused(:contours_do_not_thin)
}

test "a joined line that thickens gives no volume, even though its own contours thin" {
  study = study_of([(2.0, 25.0), (1.0, 100.0), (10.0, 400.0), (9.0, 900.0)])
  expect work_out(Study { ..study, chosen_break: 15.0 }).outcome == :refused(:does_not_thin)
}

type Small = Int where 1 <= it <= 9
type Rows = List<(Small, Small)> where 4 <= it.size <= 9

// Each row is a number of doublings and a √area, so whole numbers give the slope's sign exactly.
test "there's no volume unless the contours at or beyond the break thin" (
  rows: Rows,
  wanted: Small?,
) {
  study = study_of(rows.map(((y, x)) => (2.0.powi(y), F64(x * x))))
  working = work_out(Study { ..study, chosen_break: wanted.map(x => F64(x)) })
  joint = working.segments()?.joint() else return
  outer = rows.filter(((_, x)) => F64(x) >= joint.x)
  rise = outer.sum(a => outer.sum(b => (a.0 - b.0) * (a.1 - b.1)))
  if rise >= 0 {
    expect working.outcome is :refused(:does_not_thin | :contours_do_not_thin)
  } else {
    expect working.outcome != :refused(:contours_do_not_thin)
  }
}

test "a single line that thickens gives no volume" {
  expect work_out(study_of([(1.0, 4.0), (2.0, 9.0)])).outcome == :refused(:does_not_thin)
}

test "an inner segment that's level still has a volume" {
  study = study_of([(10.0, 4.0), (10.0, 16.0), (5.0, 100.0), (1.0, 400.0)])
  expect work_out(study).portions()?.near == 400_000
}

test "an inner segment that's nearly level has nearly the volume of a level one" {
  area = each(0.001, 0.01, 1.0)
  second = each(9.9999, 9.99998, 10.0001)
  study = study_of([(10.0, area), (second, 10_000.0), (5.0, 40_000.0), (2.5, 90_000.0)])

  // Ten centimetres over a square kilometre is 100,000 m³.
  expect work_out(study).portions()?.near == (area * 100_000.0).round().to_int()
}

test "fewer than two areas give no volume" {
  rows = [(5.0, 100.0), (2.0, 100.0)]
  expect work_out(study_of(rows[..each(0..=2)])).outcome == :refused(:too_few_contours)
}

test "a volume that no eruption could have is refused" {
  barely_thins = study_of([(10.0, 100.0), (9.9999, 10_000.0)])
  expect work_out(barely_thins).outcome == :refused(:too_large(:distant))
  cliff = study_of([(100.0, 100.0), (1.0, 100.001)])
  expect work_out(cliff).outcome == :refused(:too_large(:near))
  dusting = study_of([(0.002, 0.001), (0.001, 0.002)])
  expect work_out(dusting).outcome == :refused(:too_small)
}

test "a dropped contour counts for as little as one that was never there" {
  index = each(0..6)
  dropped = work_out(with_dropped(study_of(bent), index + 1, true))
  expect dropped.outcome == work_out(study_of(bent[..index] + bent[index + 1..])).outcome
}

test "a chosen break survives while there are too few contours for it" {
  earlier = Study { ..study_of(bent), chosen_break: 25.0 }
  var study = copy earlier
  for id in [6, 5, 4] { study.set_dropped(id, true) }
  expect work_out(study).segments() is some(:one(_))
  for id in [5, 6, 4] { study.set_dropped(id, false) }
  expect work_out(study) == work_out(earlier)
}

// The steps cover every thickness and area that the page accepts.
test "any contours have an outcome, which doesn't depend on their order" (steps: List<(u8, u8)>) {
  fit_kind = each(FitKind.one_segment, FitKind.two_segments, FitKind.power_law, FitKind.weibull)
  rows = steps.map(((a, b)) => (0.001 * 1.074.powi(a), 0.001 * 1.111.powi(b)))
  expect work_out(study_of(rows, fit_kind: fit_kind)).outcome
    == work_out(study_of(rows.reversed(), fit_kind: fit_kind)).outcome
}

test "a steep pair of outer contours doesn't pile up ash inside them" {
  expect work_out(study_of(steep_ended)).portions()
    == Portions { near: 17_380_810, measured: 107_503_254, distant: 26_104_798 }
}

test "both lines give the same thickness at the page's break, and at the farthest one" {
  (chosen_break, km, cm, total) =
    each((none, "13.3", "11.0", 150_988_862), (some(99.0), "45.0", "1.54", 138_268_811))
  working = work_out(Study { ..study_of(steep_ended), chosen_break })
  some(:two(inner, outer, joint)) = working.segments() else panic("no break")
  expect significant(joint.x) == km and working.cubic_metres() == total
  for segment in [inner, outer] { expect significant(segment.line.thickness_at(joint.x)) == cm }
}

type Step = Int where 0 <= it <= 3
type Crowd = List<(Step, Step, Step)> where 4 <= it.size <= 12

// Areas that differ only in their last bits bring the fit's divisors as near to zero as they go.
test "areas that all but coincide still get lines that are numbers" (
  crowd: Crowd,
  is_chosen: Bool,
) {
  rows = crowd.map(
    ((thickness, area, bits)) => (
      [0.001, 1.0, 1.000001, 100_000.0][thickness],
      [0.001, 0.001, 100.0, 509_999_999.0][area] * (1.0 + F64(bits) * 4e-16),
    )
  )
  chosen_break = if is_chosen { some(rows[0].1.sqrt()) } else { none }
  segments = work_out(Study { ..study_of(rows), chosen_break }).segments()?.list() else []

  areas = Set.of(rows.map(it => it.1.sqrt().bits())).size
  expect segments.size == min(areas / 2, 2)
  expect segments.all(it => it.line.y_at(it.from).is_finite() and it.line.y_at(it.to).is_finite())

  // A curve may take such areas for one, but it's always fitted to those that are well apart.
  apart = Set.of(crowd.map(it => max(Int(it.1), 1))).size > 1
  for (fit_kind, needed) in [(FitKind.power_law, 2), (FitKind.weibull, 4)] {
    has_fit = work_out(study_of(rows, fit_kind: fit_kind)).fit is not none
    if apart or areas < needed { expect has_fit == (areas >= needed) }
  }
}

test "each portion may be up to 100,000 km³, even if the total is then more" {
  // With T₀ = 100 m and k = 1 per 1,000 km there are 200,000 km³, and (1 + kx) exp(−kx) of that
  // lies beyond x. That share is a half at 1,678.35 km.
  (last, is_refused) = each((1678.0, true), (1679.0, false))
  working = work_out(study_of([900.0, last].map(x => (10_000.0 * (-x / 1000.0).exp(), x * x))))
  expect (working.outcome == :refused(:too_large(:distant))) == is_refused
  expect is_refused or total_of(working.study).is_near(2e14, 10.0)
}

// Each step makes a slope ten times as gentle, until it can only just be told from level.
type Gentleness = Int where 0 <= it <= 5

test "contours read off two lines get the ash that's under those lines" (
  gaps: [Small; 5],
  scale: Step,
  inner_gentleness: Gentleness,
  is_rising: Bool,
  outer_steepness: Small,
) {
  km = 10.0.powi(scale - 1) / 2.0
  places = List.filled_by(5, i => km * F64(gaps[..i + 1].sum(it => Int(it))))
  (first, x, last) = (places[0], places[2], places[4])
  slope = 0.1.powi(inner_gentleness) / (x - first) / 2.0
  inner = Line { x, y: 3.0, thinning: if is_rising { -slope } else { slope } }
  outer = Line { x, y: 3.0, thinning: F64(outer_steepness) / (last - x) }
  rows = places.map(it => ((if it < x { inner } else { outer }).thickness_at(it), it * it))

  portions = work_out(study_of(rows)).portions() else panic("sound contours were refused")
  expected = [
    by_rings(inner, 0.0, first),
    by_rings(inner, first, x) + by_rings(outer, x, last),
    by_rings(outer, last, last + 20.0 / outer.thinning),
  ]
  for i, zone in Zone.all {
    expect F64(portions.in_zone(zone)).is_near(expected[i], 0.5 + 1e-5 * expected[i])
  }
}

test "limits that are nudged are remembered, and hold again once there's room for them" {
  study = Study {
    ..study_of(inverse_square, fit_kind: :power_law),
    near_limit: 3.0,
    far_limit: 15.0,
  }

  expect work_out(study).portions()
    == Portions { near: 4_000_000, measured: 18_420_681, distant: 0 }
  dropped = with_dropped(study, 1, true)
  expect work_out(dropped).portions()
    == Portions { near: 6_301_457, measured: 12_875_503, distant: 0 }
  expect work_out(with_dropped(dropped, 1, false)) == work_out(study)
}

// The steps cover every limit that the page accepts.
test "the power law's limits never change its measured portion" (near: u8?, far: u8?) {
  limits = [near, far].map(it => TypedLimit.of(0.001 * 1.0749.powi(try it)))
  (near_limit, far_limit) = (limits[0], limits[1])
  working = work_out(Study { ..study_of(mended, fit_kind: :power_law), near_limit, far_limit })
  expect working.portions()?.measured == 21_863_953
}

test "contours that thicken outward, or are level, give no volume under any fit" {
  step = each(0.0, 1.0)
  rows = List.filled_by(4, i => (1.0 + step * F64(i), 100.0 * F64(i + 1).powi(2)))
  for fit_kind in FitKind.all {
    reason: Refusal = if fit_kind == :weibull { :never_runs_out } else { :does_not_thin }
    expect work_out(study_of(rows, fit_kind: fit_kind)).outcome == :refused(reason)
  }
}

test "the Weibull curve gives the first of its reasons that applies" {
  // With a fourth contour, the first of these would have a line that doesn't fall.
  (power, count, reason) = each(
    (1.0, 3, Refusal.too_few_for_weibull),
    (-2.0, 0, Refusal.too_few_for_weibull),
    (-2.0, 4, Refusal.unsettled),
  )
  rows = [2.0, 4.0, 10.0, 20.0][..count].map(x => (400.0 * x.pow(power), x * x))
  expect work_out(study_of(rows, fit_kind: :weibull)).outcome == :refused(reason)

  rising = [2.0, 4.0, 10.0, 20.0].map(x => (x.pow(-1.8) * x.pow(0.2).exp(), x * x))
  working = work_out(study_of(rising, fit_kind: :weibull))
  expect working.fit is some(:weibull(curve)) and curve.shape == 20
  expect working.outcome == :refused(:never_runs_out)
}

test "a curve's volume is refused if no eruption could have it" {
  steep = study_of([(1000.0, 100.0), (1.0, 400.0)], fit_kind: :power_law)
  expect work_out(steep).outcome is :volume(_)
  expect work_out(Study { ..steep, near_limit: 0.001 }).outcome == :refused(:too_large(:near))
  gentle = Study { ..study_of([(10.0, 4.0), (9.0, 400.0)], fit_kind: :power_law), far_limit: 1e5 }
  expect work_out(gentle).outcome == :refused(:too_large(:distant))

  fit_kind = each(FitKind.power_law, FitKind.weibull)
  vast = study_of(mended.map(((cm, km2)) => (cm * 3000.0, km2 * 1e5)), fit_kind: fit_kind)
  expect work_out(vast).outcome == :refused(:too_large(:near))
  dusting = [(0.004, 0.001), (0.003, 0.0015), (0.002, 0.002), (0.001, 0.0025)]
  expect work_out(study_of(dusting, fit_kind: fit_kind)).outcome == :refused(:too_small)
}
