import ./helpers { by_widening_rings, inverse_square, points_of }

fn law_of(rows: [(F64, F64)], near: TypedLimit? = none, far: TypedLimit? = none) -> PowerLaw {
  PowerLaw.through(points_of(rows), near, far) else panic("no fit")
}

fn portions_of(law: PowerLaw) -> List<F64> { Zone.all.map(zone => law.volume_in(zone).round()) }

test "blank limits are half the innermost √area and three times the outermost" {
  law = law_of(inverse_square)
  expect law.coefficient().is_near(400.0, 1e-9) and law.exponent().is_near(2.0, 1e-12)
  expect law.near == Limit { x: 1.0, origin: :blank }
  expect law.far == Limit { x: 60.0, origin: :blank }
  expect portions_of(law) == [9_545_177.0, 18_420_681.0, 8_788_898.0]
}

test "typed limits change the outer two portions" {
  expect portions_of(law_of(inverse_square, near: 0.5, far: 200.0))
    == [15_090_355.0, 18_420_681.0, 18_420_681.0]
}

test "a limit among the contours is nudged, and one on the end contour isn't" {
  (near, far, origin) = each((3.0, 15.0, Origin.nudged), (2.0, 20.0, Origin.typed))
  law = law_of(inverse_square, near: TypedLimit.of(near), far: TypedLimit.of(far))
  expect law.near == Limit { x: 2.0, origin } and law.far == Limit { x: 20.0, origin }
  expect portions_of(law) == [4_000_000.0, 18_420_681.0, 0.0]
}

test "the power law takes two different areas" {
  rows = [(5.0, 100.0), (2.0, 100.0)]
  expect PowerLaw.through(points_of(rows[..each(0..=2)]), none, none) is none
}

test "a power law that changes by less than a millionth is level" {
  expect law_of([(10.0, 1.0), (9.999995, 1e8)]).exponent() == 0.0
  expect law_of([(10.0, 1.0), (9.99998, 1e8)]).exponent() > 0.0
}

type Small = Int where 1 <= it <= 9

test "contours read off a power law get the ash that's under it, even if m is all but 2" (
  gaps: [Small; 3],
  inward: Small,
  outward: Small,
) {
  m = each(0.01, 1.0, 1.9, 2.0 - 1e-13, 2.0, 2.0 + 1e-9, 6.5)
  places = List.filled_by(3, i => F64(gaps[..i + 1].sum(it => Int(it))))
  (near, far) = (places[0] / 2.0.powi(inward), places[2] * 2.0.powi(outward))
  law = law_of(
    places.map(x => (70.0 * x.pow(-m), x * x)),
    near: TypedLimit.of(near),
    far: TypedLimit.of(far),
  )

  ends = [0.0, places[0], places[2], far]
  for i, zone in Zone.all {
    expected = by_widening_rings(max(ends[i], near), ends[i + 1], x => 70.0 * x.pow(-m))
      + (if zone == :near { 70.0 * near.pow(-m) * near * near * 1e4 } else { 0.0 })
    expect law.volume_in(zone).is_near(expected, 1e-8 * expected)
  }
}
