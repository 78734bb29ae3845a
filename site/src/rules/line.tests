import ./helpers { by_rings }

fn trend_of(points: [(F64, F64)]) -> Trend? {
  Trend.through(points.map(((x, y)) => Plotted { id: 0, x, y }))
}

fn line_of(points: [(F64, F64)]) -> Line? { trend_of(points)?.line }

test "a least-squares line has the mean, sums and slope that were worked by hand" {
  trend = trend_of([(1.0, 4.0), (2.0, 2.0), (6.0, 0.0)]) else panic("no line")
  line = trend.line
  expect (line.x, line.y, trend.sum_xx, trend.sum_xy) == (3.0, 2.0, 14.0, -10.0)
  expect line.thinning == 10.0 / 14.0
  expect line.misfit(trend.points).is_near(6.0 / 7.0, 1e-12)
}

test "a line takes two different areas" {
  expect line_of([]) is none
  expect line_of([(3.0, 1.0)]) is none
  expect line_of([(3.0, 1.0), (3.0, 2.0)]) is none
}

test "rounding doesn't tilt a level line" {
  expect line_of([(0.1, 0.7), (0.2, 1.3), (0.3, 0.7)])?.thinning == 0.0
  expect line_of([(1.1, 0.1), (2.3, 0.1), (7.9, 0.1)])?.thinning == 0.0
}

test "the formula agrees with adding up rings, whether the ash thins or not" {
  line = line_of([(2.0, 3.0), (12.0, each(-2.0, 2.9, 3.0, 5.0))]) else panic("no line")
  from = each(0.0, 3.0)
  expect (line.volume_between(from, 20.0) / by_rings(line, from, 20.0)).is_near(1.0, 1e-5)
}

test "the volume beyond a contour agrees with rings that go a long way out" {
  line = line_of([(2.0, 3.0), (12.0, 1.0)]) else panic("no line")
  if not (line.thinning > 0.0) { panic("it should thin") }
  expect (line.volume_beyond(12.0) / by_rings(line, 12.0, 130.0)).is_near(1.0, 1e-5)
}

test "a line that's nearly level keeps its figures, however short the stretch" {
  line = Line { x: 0.0, y: 2.0, thinning: each(1.0, -1.0) * 0.5.powi(each(2..40)) }
  (from, to) = each((0.0, 0.04), (0.0, 1.0), (30.0, 30.5))
  expect (line.volume_between(from, to) / by_rings(line, from, to)).is_near(1.0, 1e-8)
}

// So it's never less than nothing, which would be refused as too large.
test "a stretch holds between its area times its least thickness, and times its greatest" (
  start: u8,
  width: u8,
  change: u8,
  is_rising: Bool,
) {
  from = 1.04.powi(start) - 1.0
  to = from + 1e-4 * 1.078.powi(width)
  fall = 1e-9 * 1.11.powi(change) * (if is_rising { -1.0 } else { 1.0 })
  line = Line { x: from, y: 0.0, thinning: fall / (to - from) }

  mean_cm = line.volume_between(from, to) / ((to - from) * (to + from) * 10_000.0)
  last_cm = (-fall).exp()
  expect min(1.0, last_cm) * (1.0 - 1e-12) <= mean_cm <= max(1.0, last_cm) * (1.0 + 1e-12)
}
