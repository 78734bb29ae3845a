// One or two straight segments through the contours, and the break between them.
import ./line { Line, Plotted, Trend, are_outward, has_two_areas, rounding }

part proofs/segments

pub table Side | title: Str {
  only         | "line"
  inner        | "inner segment"
  outer        | "outer segment"
}

// A line, and the stretch of √area that it covers between the contours. `own` is the contours of
// that stretch, fitted by themselves. A contour that's on the break is in both stretches.
pub data Segment { side: Side, line: Line, own: Trend, from: F64, to: F64 }

pub fn Segment.volume(self) -> F64 { @line.volume_between(@from, @to) }

// Why the break is where it is. It's `nudged` if her choice would leave a segment short of
// contours.
pub type Placement = at_crossing | on_contour | chosen | nudged

pub data Break { x: F64, placement: Placement }

pub type Segments = one(Segment) | two(inner: Segment, outer: Segment, joint: Break)

pub fn Segments.innermost(self) -> Segment {
  match self {
    :one(segment) | :two(segment, _, _) => segment
  }
}

pub fn Segments.outermost(self) -> Segment {
  match self {
    :one(segment) | :two(_, segment, _) => segment
  }
}

pub fn Segments.list(self) -> List<Segment> {
  match self {
    :one(only) => [only]
    :two(inner, outer, _) => [inner, outer]
  }
}

pub fn Segments.segment(self, side: Side) -> Segment? { @list().first_where(it => it.side == side) }

// On the break, both segments give the same thickness.
pub fn Segments.segment_at(self, x: F64) -> Segment {
  if x < @innermost().to { @innermost() } else { @outermost() }
}

pub fn Segments.joint(self) -> Break? {
  if self is :two(_, _, joint) { joint } else { none }
}

// There are two different areas at or inside x.
spec fn has_two_inside(points: [Plotted], x: F64) -> Bool {
  any a in points {
    any b in points { a.x < b.x <= x }
  }
}

// There are two different areas at or beyond x.
spec fn has_two_beyond(points: [Plotted], x: F64) -> Bool {
  any a in points {
    any b in points { x <= a.x < b.x }
  }
}

// x lies from the second-smallest √area to the second-largest.
pub spec fn can_break_at(points: [Plotted], x: F64) -> Bool {
  opaque

  has_two_inside(points, x) and has_two_beyond(points, x)
}

pub spec fn has_four_areas(points: [Plotted]) -> Bool {
  any a in points {
    any b in points {
      a.x < b.x and has_two_inside(points, a.x) and has_two_beyond(points, b.x)
    }
  }
}

// The break is where she put it, or else as near to that as it can be, and its placement says so.
pub spec fn Break.honours(self, chosen_break: F64?, points: [Plotted]) -> Bool {
  wanted = chosen_break else return @placement is :at_crossing | :on_contour
  match @placement {
    :chosen => @x == wanted or @x.is_near(wanted, 1e-10)
    :nudged => not can_break_at(points, wanted) and every x: F64 {
      if wanted < x < @x or @x < x < wanted { not can_break_at(points, x) }
    }
    else => false
  }
}

// `own` is the least-squares line of just these points.
spec fn Segment.owns(self, points: [Plotted]) -> Bool {
  identical(@own.points, points) and identical(Trend.through(@own.points), some(@own))
}

// Each segment has its right name, and its own contours are exactly those on its side of the break.
pub spec fn Segments.shares_out(self, points: [Plotted]) -> Bool {
  match self {
    :one(only) => only.side == :only and only.owns(points) and identical(only.line, only.own.line)
    :two(inner, outer, joint) => inner.side == :inner
      and outer.side == :outer
      and inner.owns(points.filter(it => it.x <= joint.x))
      and outer.owns(points.filter(it => it.x >= joint.x))
  }
}

// The segments run from the innermost contour to the outermost, with no gap or overlap.
pub spec fn Segments.spans(self, points: [Plotted]) -> Bool {
  if points.is_empty() { return false }
  (first, last) = (points[0].x, points[points.size - 1].x)
  match self {
    :one(only) => first < last and identical((only.from, only.to), (first, last))
    :two(inner, outer, joint) => first < joint.x < last
      and identical((inner.from, inner.to), (first, joint.x))
      and identical((outer.from, outer.to), (joint.x, last))
  }
}

// Both lines have the same height at the break, and it's a number.
pub spec fn Segments.meets(self) -> Bool {
  :two(inner, outer, joint) = self else return true
  height = inner.line.y_at(joint.x)
  height.is_finite() and height == outer.line.y_at(joint.x)
}

spec fn Segments.is_sound_for(self, points: [Plotted]) -> Bool {
  @shares_out(points) and @spans(points) and @meets()
}

pub fn one_segment(points: [Plotted]) -> Segments? {
  proved require are_outward(points)
  claim (result is not none) == has_two_areas(points)
  claim if result is some(segments) { segments.is_sound_for(points) }

  own = try Trend.through(points)
  :one(Segment {
    side: :only,
    line: own.line,
    own,
    from: points[0].x,
    to: points[points.size - 1].x,
  })
}

// This is none unless there are contours of four different areas.
pub fn two_segments(points: [Plotted], chosen_break: F64?) -> Segments? {
  proved require are_outward(points)
  claim (result is not none) == has_four_areas(points)
  claim if result is some(segments) {
    segments is :two(_, _, joint)
      and can_break_at(points, joint.x)
      and joint.honours(chosen_break, points)
  }

  claim if result is some(segments) { segments.is_sound_for(points) }

  joint = try match chosen_break {
    some(wanted) => nearest_break(points, wanted)
    none => best_break(points)
  }

  joined_at(points, joint)
}

// The least and the greatest √area that a break can have.
pub fn break_stops(points: [Plotted]) -> (F64, F64)? {
  claim if are_outward(points) { (result is not none) == has_four_areas(points) }
  claim if are_outward(points) and result is some((low, high)) {
    every x: F64 { can_break_at(points, x) == (low <= x <= high) }
  }

  places = middle_places(points)
  (try places.first(), try places.last())
}

// Each different √area, from the second-smallest to the second-largest.
fn middle_places(points: [Plotted]) -> List<F64> {
  claim if are_outward(points) { result.is_empty() == not has_four_areas(points) }
  claim if are_outward(points) {
    every x in result { can_break_at(points, x) }
  }

  claim if are_outward(points) and not result.is_empty() {
    every x: F64 {
      can_break_at(points, x) == (result[0] <= x <= result[result.size - 1])
    }
  }

  var places = points.map(it => it.x)
  places.dedup()
  prove if are_outward(points) and places.size >= 4 {
    every x: F64 {
      can_break_at(points, x) == (places[1] <= x <= places[places.size - 2])
    }
  } by {
    stops_of(points, places)
  }

  if places.size < 4 { [] } else { places[1..places.size - 1] }
}

// The two lines with the least sum of squared misses, of those that meet at this break. They meet
// at a weighted mean of the heights that each side's contours reach by themselves.
fn joined_at(points: [Plotted], joint: Break) -> Segments? {
  proved require are_outward(points)
  claim (result is not none) == can_break_at(points, joint.x)
  claim if result is some(segments) {
    segments is :two(inner, outer, at)
      and identical(at, joint)
      and inner.to == joint.x
      and outer.from == joint.x
  }

  claim if result is some(segments) { segments.is_sound_for(points) }

  x = joint.x
  inner = try Trend.through(points[..points.partition_point(it => it.x <= x)])
  outer = try Trend.through(points[points.partition_point(it => it.x < x)..])
  (inner_weight, outer_weight) = (inner.weight_at(x), outer.weight_at(x))

  // A contour on the break has been counted on both sides, so it's taken off once.
  shared = points.filter(it => it.x == x)
  weighted = inner_weight * inner.line.y_at(x) + outer_weight * outer.line.y_at(x)
  y = (weighted - shared.sum(it => it.y)) / (inner_weight + outer_weight - F64(shared.size))

  (from, to) = (points[0].x, points[points.size - 1].x)
  :two(
    Segment { side: :inner, line: inner.pinned_at(x, y, x - from), own: inner, from, to: x },
    Segment { side: :outer, line: outer.pinned_at(x, y, to - x), own: outer, from: x, to },
    joint,
  )
}

fn nearest_break(points: [Plotted], wanted: F64) -> Break? {
  proved require are_outward(points)
  claim (result is not none) == has_four_areas(points)
  claim if result is some(joint) {
    can_break_at(points, joint.x) and joint.honours(wanted, points)
  }

  (low, high) = try break_stops(points)

  // Rounding mustn't leave a contour out of the outer segment when she put the break on it.
  meant = middle_places(points).first_where(it => it.is_near(wanted, rounding)) else wanted
  x = meant.max_ignoring_nan(low).min_ignoring_nan(high)
  Break { x, placement: if x == meant { :chosen } else { :nudged } }
}

// Between two neighbouring contours, the best break is where the two sides' own lines cross. If
// they don't cross there, it's on one of those contours (Hudson, 1966). So no other place needs
// trying.
fn best_break(points: [Plotted]) -> Break? {
  proved require are_outward(points)
  claim (result is not none) == has_four_areas(points)
  claim if result is some(joint) {
    can_break_at(points, joint.x) and joint.honours(none, points)
  }

  on_contours =
    middle_places(points).filter_map(x => joined_at(points, Break { x, placement: :on_contour }))
  prove on_contours.is_empty() == not has_four_areas(points)
  prove every it in on_contours {
    it is :two(inner, outer, joint)
      and inner.to == joint.x
      and outer.from == joint.x
      and can_break_at(points, joint.x)
      and joint.placement == :on_contour
  }

  var scores = on_contours.filter_map(it => score(it, points))
  for i in 1..on_contours.size {
    invariant every it in scores {
      can_break_at(points, it.joint.x) and it.joint.honours(none, points)
    }

    joint = crossing(on_contours[i - 1].innermost(), on_contours[i].outermost()) else continue
    prove can_break_at(points, joint.x)
    scores.push(try score(try joined_at(points, joint), points))
  }

  winner(scores)
}

// The break with the least misses, and the nearest to the vent of any that tie.
fn winner(scores: [Score]) -> Break? {
  claim (result is none) == scores.is_empty()
  claim if result is some(joint) {
    any entry in scores { identical(entry.joint, joint) }
  }

  least = try scores.map(it => it.misses).min()

  // Put this way round, it leaves a winner even if a score isn't a number.
  scores.filter(it => not (it.misses > least + rounding)).min_by(it => it.joint.x)?.joint
}

fn crossing(inner: Segment, outer: Segment) -> Break? {
  claim if result is some(joint) { inner.to <= joint.x <= outer.from }

  x = try inner.own.line.crossing(outer.own.line)
  is_between = inner.to + rounding < x < outer.from - rounding
  if is_between { Break { x, placement: :at_crossing } } else { none }
}

// `misses` is the root of the sum of squared misses, which rounding moves by about as much in a
// close fit as in a poor one.
type Score { joint: Break, misses: F64 }

fn score(segments: Segments, points: [Plotted]) -> Score? {
  claim identical(result?.joint, segments.joint())

  :two(inner, outer, joint) = segments else return none
  inside = points.partition_point(it => it.x < joint.x)
  squares = inner.line.misfit(points[..inside]) + outer.line.misfit(points[inside..])
  Score { joint, misses: squares.sqrt() }
}
