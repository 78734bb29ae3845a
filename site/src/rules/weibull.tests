import ./helpers { by_widening_rings, inverse_square, mended, points_of }
import ./printing { significant }

fn curve_of(rows: [(F64, F64)]) -> Weibull { Weibull.through(points_of(rows)) else panic("no fit") }

test "Phoned in's mended contours have their own n, λ, θ and portions" {
  curve = curve_of(mended)
  expect curve.shape == 84
  expect curve.lambda().map(it => significant(it)) == "13.7"
  expect curve.theta().map(it => significant(it)) == "9.36"
  expect Zone.all.map(zone => curve.volume_in(zone).round())
    == [11_982_352.0, 22_944_547.0, 7_125_907.0]
}

test "the Weibull curve takes four different areas, however many contours there are" {
  expect Weibull.through(points_of(mended[..each(0..=3)])) is none
  expect Weibull.through(points_of(mended[..3] + [(7.0, 72.0), (6.0, 72.0)])) is none
  expect Weibull.through(points_of(mended[..4])) is not none
}

test "contours that lie on 1 ÷ x² ask for the smallest n" {
  expect curve_of(inverse_square).shape == 20
}

test "contours that lie on 1 ÷ x, or are level, have a level line and no λ or θ" {
  (power, shape) = each((-1.0, 100), (0.0, 200))
  curve = curve_of([2.0, 3.0, 7.0, 11.0].map(x => (9.0 * x.pow(power), x * x)))
  expect curve.shape == shape and curve.fall() == 0.0
  expect curve.lambda() is none and curve.theta() is none
}

test "a tie between Weibull curves goes to the smallest n" {
  // With each pair of areas all but the same, every n misses by the same amount.
  rows = [(10.0, 4.0), (8.0, 4.0 + 1e-12), (2.0, 100.0), (1.0, 100.0 + 1e-11)]
  expect curve_of(rows).shape == 20
}

type Small = Int where 1 <= it <= 9

test "contours read off a Weibull curve give it back, with the ash that's under it" (
  shape: Shape,
  gaps: [Small; 4],
  reach: Small,
) {
  (n, lambda) = (F64(shape) / 100.0, 3.0 * 2.0.powi(reach))
  places = List.filled_by(4, i => F64(gaps[..i + 1].sum(it => Int(it))))
  curve = curve_of(places.map(x => (by_the_formula(x, n, lambda), x * x)))
  expect curve.shape == shape
  expect curve.lambda()?.is_near(lambda, 1e-6 * lambda) == true
  expect curve.theta()?.is_near(5.0, 1e-5) == true
  expect curve.y_at(2.5).is_near(by_the_formula(2.5, n, lambda).ln(), 1e-6)

  last = lambda * ((places[3] / lambda).pow(n) + 30.0).pow(1.0 / n)
  ends = [places[0] * (-25.0 / n).exp(), places[0], places[3], last]
  for i, zone in Zone.all {
    expected = by_widening_rings(ends[i], ends[i + 1], x => by_the_formula(x, n, lambda))
    expect curve.volume_in(zone).is_near(expected, 1e-6 * expected)
  }
}

fn by_the_formula(x: F64, n: F64, lambda: F64) -> F64 {
  5.0 * (x / lambda).pow(n - 2.0) * (-(x / lambda).pow(n)).exp()
}

// The least sum of squared misses that a line can have, from the differences between every pair.
fn plain_misses(rows: [(F64, F64)], n: F64) -> F64 {
  spots = rows.map(((cm, km2)) => (km2.pow(n / 2.0), (cm / km2.pow(n / 2.0 - 1.0)).ln()))
  pairs = spots.flat_map(a => spots.map(b => (a.0 - b.0, a.1 - b.1)))
  slope = pairs.sum(((u, z)) => u * z) / pairs.sum(((u, _)) => u * u)
  pairs.sum(((u, z)) => (z - slope * u).powi(2)) / F64(2 * rows.size)
}

type Scatter = List<(Small, Small)> where 4 <= it.size <= 7

test "no n misses scattered contours by less than the Weibull curve's own" (steps: Scatter) {
  rows = List.filled_by(steps.size, i => {
    (F64(steps[i].0) * 0.3.powi(i), F64(steps[..i + 1].sum(it => Int(it.1))).powi(2))
  })

  curve = curve_of(rows)
  least = plain_misses(rows, curve.n())
  expect squared_misses(points_of(rows), curve.shape)?.is_near(least, 1e-9) == true
  for shape in 20..=200 { expect plain_misses(rows, F64(shape) / 100.0) > least - 1e-9 }
}
