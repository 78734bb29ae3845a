// Two exact lines, y = 10 − x and y = 6 − x/5, which cross at x = 5.
const bend = plotted([(1.0, 9.0), (2.0, 8.0), (4.0, 6.0), (10.0, 4.0), (20.0, 2.0), (30.0, 0.0)])

fn plotted(points: [(F64, F64)]) -> List<Plotted> {
  List.filled_by(points.size, i => Plotted { id: i + 1, x: points[i].0, y: points[i].1 })
}

fn inner_ids(segments: Segments?) -> List<Int>? {
  segments.map(it => it.innermost().own.points.map(p => p.id))
}

test "left to itself, the break goes where the best two lines cross" {
  segments = two_segments(bend, none)
  joint = segments?.joint() else panic("no break")
  expect inner_ids(segments) == [1, 2, 3]
  expect joint.x.is_near(5.0, 1e-9) and joint.placement == :at_crossing
}

test "lines that don't cross between their contours get a break on a contour" {
  (last, x) = each((0.9, 2.0), (1.1, 4.0))
  stepped = plotted([(1.0, 9.0), (2.0, 8.0), (4.0, 2.0), (5.0, last)])
  expect two_segments(stepped, none)?.joint() == Break { x, placement: :on_contour }
}

test "a tie goes to the break that's nearest the vent" {
  symmetric = plotted([(1.0, 9.0), (2.0, 8.0), (4.0, 2.0), (5.0, 1.0)])
  straight = plotted([1.0, 2.0, 3.3, 4.7, 9.1, 17.9].map(x => (x, 3.1 - 0.37 * x)))
  for points in [symmetric, straight] {
    expect two_segments(points, none)?.joint() == Break { x: 2.0, placement: :on_contour }
  }
}

test "a fit that's better by more than rounding isn't a tie" {
  stepped = plotted([(1.0, 9.0), (2.0, 8.0), (4.0, 2.0), (5.0, 1.0 + 1e-8)])
  expect two_segments(stepped, none)?.joint()?.x == 4.0
}

test "a line is level if it changes by less than a millionth along its own length" {
  (change, is_level) = each((0.9e-6, true), (1.1e-6, false), (-0.9e-6, true), (-1.1e-6, false))
  points = plotted([10.0, 15.0, 20.0, 25.0, 30.0].map(x => (x, change * x / 10.0)))
  some(:two(inner, outer, _)) = two_segments(points, 20.0) else panic("no break")
  some(:one(only)) = one_segment(points[..3]) else panic("no line")
  for segment in [inner, outer, only] { expect (segment.line.thinning == 0.0) == is_level }
}

test "a break that misses a contour only by rounding is on it" {
  kinked = plotted([0.1, 0.2, 0.3, 0.7, 1.3].map(x => (x, 1.7 * (x - 0.3).abs() - 2.9 * x)))
  expect two_segments(kinked, none)?.joint() == Break { x: 0.3, placement: :on_contour }
  expect two_segments(kinked, 3.0 * 0.1)?.joint() == Break { x: 0.3, placement: :chosen }
}

test "a chosen break decides which contours each segment has" {
  segments = two_segments(bend, 12.0)
  expect inner_ids(segments) == [1, 2, 3, 4]
  expect segments?.joint() == Break { x: 12.0, placement: :chosen }
}

test "a break is nudged so that each segment keeps two contours" {
  expect two_segments(bend, 0.5)?.joint() == Break { x: 2.0, placement: :nudged }
  expect two_segments(bend, 99.0)?.joint() == Break { x: 20.0, placement: :nudged }
  expect break_stops(bend) == (2.0, 20.0)
}

test "a break that isn't a number doesn't cost her the second segment" {
  expect two_segments(bend, F64.nan())?.joint() == Break { x: 2.0, placement: :nudged }
}

test "two segments take four different areas" {
  expect two_segments(bend[..3], none) is none
  expect two_segments(plotted([(1.0, 9.0), (2.0, 8.0), (2.0, 7.0), (4.0, 6.0)]), none) is none
  expect two_segments(bend[..4], none) is not none
}

test "the segments share out every point, each on its own side of the break" (
  rows: List<(u8, u8)>,
  wanted: u8?,
) {
  points = plotted(rows.sorted().map(((x, y)) => (F64(x), F64(y))))
  some(:two(inner, outer, joint)) = two_segments(points, wanted.map(x => F64(x))) else return
  expect inner.own.points == points.filter(it => it.x <= joint.x)
  expect outer.own.points == points.filter(it => it.x >= joint.x)
  expect inner.to == joint.x and outer.from == joint.x
}

// So few values make level runs, shared areas and ties common.
type Coordinate = Int where 1 <= it <= 12
type Rows = List<(Coordinate, Coordinate)> where 4 <= it.size <= 10

fn drawn(rows: Rows) -> List<Plotted> { plotted(rows.sorted().map(((x, y)) => (F64(x), F64(y)))) }

// The least sum of squared misses that any two lines can have if they meet at this x. Such a pair
// is a mix of three shapes, and this takes each shape out of the heights in turn (Gram–Schmidt).
fn least_misses(points: [Plotted], x: F64) -> F64 {
  var columns: List<List<F64>> = [
    points.map(_ => 1.0),
    points.map(it => it.x),
    points.map(it => (it.x - x).abs()),
    points.map(it => it.y),
  ]
  for shape in 0..3 {
    for later in shape + 1..4 {
      share = dot(columns[shape], columns[later]) / dot(columns[shape], columns[shape])
      for i in 0..points.size { columns[later][i] -= share * columns[shape][i] }
    }
  }

  dot(columns[3], columns[3])
}

fn dot(a: [F64], b: [F64]) -> F64 { List.filled_by(a.size, i => a[i] * b[i]).sum() }

test "wherever the break is, the segments are the closest two lines that meet there" (
  rows: Rows,
  wanted: u8?,
) {
  points = drawn(rows)
  some(:two(inner, outer, joint)) = two_segments(points, wanted.map(x => F64(x) / 4.0)) else return
  expect inner.line.y_at(joint.x).is_near(outer.line.y_at(joint.x), 1e-9)

  misses = points.sum(it => {
    line = if it.x < joint.x { inner.line } else { outer.line }
    (it.y - line.y_at(it.x)).powi(2)
  })

  expect misses.is_near(least_misses(points, joint.x), 1e-9)
}

test "no break fits better than the page's, and none nearer the vent fits as well" (rows: Rows) {
  points = drawn(rows)
  joint = two_segments(points, none)?.joint() else return
  places = points.chunks_by(it => it.x).map(it => it[0].x)
  (low, high) = (places[1], places[places.size - 2])
  expect low <= joint.x <= high

  best = least_misses(points, joint.x)
  for x in List.filled_by(49, i => F64(i) / 4.0).filter(it => low <= it <= high) {
    expect least_misses(points, x) > best - 1e-9
    if x < joint.x - 0.25 { expect least_misses(points, x) > best + 1e-9 }
  }
}
