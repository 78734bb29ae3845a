// Two exact lines, y = 10 − x and y = 6 − x/5, which cross at x = 5.
const bend = plotted([(1.0, 9.0), (2.0, 8.0), (4.0, 6.0), (10.0, 4.0), (20.0, 2.0), (30.0, 0.0)])

fn plotted(points: [(F64, F64)]) -> List<Plotted> {
  List.filled_by(points.size, i => Plotted { id: i + 1, x: points[i].0, y: points[i].1 })
}

fn inner_ids(fit: Fit?) -> List<Int>? { fit.map(it => it.innermost().line.points.map(p => p.id)) }

test "left to itself, the break goes where the best two lines cross" {
  fit = two_segments(bend, none)
  joint = fit?.joint() else panic("no break")
  expect inner_ids(fit) == [1, 2, 3]
  expect joint.x.is_near(5.0, 1e-9) and joint.placement == :at_crossing
}

test "lines that don't cross between their contours get a break midway" {
  stepped = plotted([(1.0, 9.0), (2.0, 8.0), (4.0, 2.0), (5.0, each(1.0, 1.1))])
  expect two_segments(stepped, none)?.joint() == Break { x: 3.0, placement: :midway }
}

test "a chosen break decides which contours each segment has" {
  fit = two_segments(bend, 12.0)
  expect inner_ids(fit) == [1, 2, 3, 4]
  expect fit?.joint() == Break { x: 12.0, placement: :chosen }
}

test "a break is nudged so that each segment keeps two contours" {
  expect two_segments(bend, 0.5)?.joint() == Break { x: 2.0, placement: :nudged }
  expect two_segments(bend, 99.0)?.joint() == Break { x: 20.0, placement: :nudged }
  expect break_limits(bend) == (2.0, 20.0)
}

test "two segments take four different areas" {
  expect two_segments(bend[..3], none) is none
  expect two_segments(plotted([(1.0, 9.0), (2.0, 8.0), (2.0, 7.0), (4.0, 6.0)]), none) is none
  expect two_segments(bend[..4], none) is not none
}

test "the segments share out every point, each on its own side of the break" (
  rows: List<(u8, u8)>,
  wanted: u8?,
) {
  points = plotted(rows.sorted().map(((x, y)) => (F64(x), F64(y))))
  some(:two(inner, outer, joint)) = two_segments(points, wanted.map(x => F64(x))) else return
  expect inner.line.points + outer.line.points == points
  expect inner.line.points.all(it => it.x <= joint.x)
  expect outer.line.points.all(it => it.x >= joint.x)
  expect inner.to == joint.x and outer.from == joint.x
}
