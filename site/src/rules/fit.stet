// One or two straight segments through the contours, and the break between them.
import ./line { Line, Plotted, Trend }

// Two places, or two fits' misses, that are closer than this differ only by rounding.
const rounding = 1e-10

pub table Side | title: Str {
  only         | "line"
  inner        | "inner segment"
  outer        | "outer segment"
}

// A line, and the stretch of √area that it covers between the contours. `own` is the contours of
// that stretch, fitted by themselves. A contour that's on the break is in both stretches.
pub data Segment { side: Side, line: Line, own: Trend, from: F64, to: F64 }

// Why the break is where it is. It's `nudged` if her choice would leave a segment short of
// contours.
pub type Placement = at_crossing | on_contour | chosen | nudged

pub data Break { x: F64, placement: Placement }

pub type Fit = one(Segment) | two(inner: Segment, outer: Segment, joint: Break)

pub fn Fit.innermost(self) -> Segment {
  match self {
    :one(segment) | :two(segment, _, _) => segment
  }
}

pub fn Fit.outermost(self) -> Segment {
  match self {
    :one(segment) | :two(_, segment, _) => segment
  }
}

pub fn Fit.segments(self) -> List<Segment> {
  match self {
    :one(only) => [only]
    :two(inner, outer, _) => [inner, outer]
  }
}

pub fn Fit.segment(self, side: Side) -> Segment? { @segments().first_where(it => it.side == side) }

pub fn Fit.joint(self) -> Break? {
  if self is :two(_, _, joint) { joint } else { none }
}

// The points have to be in order of x, here and below.
pub fn one_segment(points: [Plotted]) -> Fit? {
  own = try Trend.through(points)
  :one(Segment {
    side: :only,
    line: own.line,
    own,
    from: points[0].x,
    to: points[points.size - 1].x,
  })
}

// This is none unless there are contours of four different areas.
pub fn two_segments(points: [Plotted], chosen_break: F64?) -> Fit? {
  joint = try match chosen_break {
    some(wanted) => nearest_break(points, wanted)
    none => best_break(points)
  }

  joined_at(points, joint)
}

// The least and the greatest √area that a break can have.
pub fn break_limits(points: [Plotted]) -> (F64, F64)? {
  places = middle_places(points)
  (try places.first(), try places.last())
}

// Each different √area, from the second-smallest to the second-largest.
fn middle_places(points: [Plotted]) -> List<F64> {
  var places = points.map(it => it.x)
  places.dedup()
  if places.size < 4 { [] } else { places[1..places.size - 1] }
}

// The two lines with the least sum of squared misses, of those that meet at this break. They meet
// at a weighted mean of the heights that each side's contours reach by themselves.
fn joined_at(points: [Plotted], joint: Break) -> Fit? {
  x = joint.x
  inner = try Trend.through(points[..points.partition_point(it => it.x <= x)])
  outer = try Trend.through(points[points.partition_point(it => it.x < x)..])
  (inner_weight, outer_weight) = (inner.weight_at(x), outer.weight_at(x))

  // A contour on the break has been counted on both sides, so it's taken off once.
  shared = points.filter(it => it.x == x)
  weighted = inner_weight * inner.line.y_at(x) + outer_weight * outer.line.y_at(x)
  y = (weighted - shared.sum(it => it.y)) / (inner_weight + outer_weight - F64(shared.size))

  (from, to) = (points[0].x, points[points.size - 1].x)
  :two(
    Segment { side: :inner, line: inner.pinned_at(x, y, x - from), own: inner, from, to: x },
    Segment { side: :outer, line: outer.pinned_at(x, y, to - x), own: outer, from: x, to },
    joint,
  )
}

fn nearest_break(points: [Plotted], wanted: F64) -> Break? {
  (low, high) = try break_limits(points)

  // Rounding mustn't leave a contour out of the outer segment when she put the break on it.
  meant = middle_places(points).first_where(it => it.is_near(wanted, rounding)) else wanted
  x = meant.clamp(low, high)
  Break { x, placement: if x == meant { :chosen } else { :nudged } }
}

// Between two neighbouring contours, the best break is where the two sides' own lines cross. If
// they don't cross there, it's on one of those contours (Hudson, 1966). So no other place needs
// trying.
fn best_break(points: [Plotted]) -> Break? {
  on_contours =
    middle_places(points).filter_map(x => joined_at(points, Break { x, placement: :on_contour }))
  var scores = on_contours.filter_map(it => score(it, points))
  for i in 1..on_contours.size {
    joint = crossing(on_contours[i - 1].innermost(), on_contours[i].outermost()) else continue
    scores.push(try score(try joined_at(points, joint), points))
  }

  least = try scores.map(it => it.misses).min()
  scores.filter(it => it.misses <= least + rounding).min_by(it => it.joint.x)?.joint
}

fn crossing(inner: Segment, outer: Segment) -> Break? {
  x = try inner.own.line.crossing(outer.own.line)
  is_between = inner.to + rounding < x < outer.from - rounding
  if is_between { Break { x, placement: :at_crossing } } else { none }
}

// `misses` is the root of the sum of squared misses, which rounding moves by about as much in a
// close fit as in a poor one.
type Score { joint: Break, misses: F64 }

fn score(fit: Fit, points: [Plotted]) -> Score? {
  :two(inner, outer, joint) = fit else return none
  inside = points.partition_point(it => it.x < joint.x)
  squares = inner.line.misfit(points[..inside]) + outer.line.misfit(points[inside..])
  Score { joint, misses: squares.sqrt() }
}
