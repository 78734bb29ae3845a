const ell: List<Point> = [
  point(0.0, 0.0), point(4.0, 0.0), point(4.0, 1.0), point(1.0, 1.0), point(1.0, 3.0),
  point(0.0, 3.0),
]

test "a polygon has the same area whichever way round it runs" {
  expect shoelace(ell) == 12.0
  expect shoelace(ell.reversed()) == 12.0
}

test "the notch of an L is outside it" {
  expect encloses(ell, point(3.0, 0.5)) and encloses(ell, point(0.5, 1.0))
  expect not encloses(ell, point(2.0, 2.0)) and not encloses(ell, point(-1.0, 1.0))
}

test "a bow tie crosses itself, whichever corner it starts from" {
  bow_tie = [point(0.0, 0.0), point(2.0, 2.0), point(2.0, 0.0), point(0.0, 2.0)]
  start = each(0..4)
  expect crosses_itself(List.filled_by(4, i => corner(bow_tie, start + i)))
  expect not crosses_itself(ell)
}
