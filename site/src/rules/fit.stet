// One or two straight segments through the contours, and the break between them.
import ./line { Line, Plotted, Trend }

pub table Side | title: Str {
  only         | "line"
  inner        | "inner segment"
  outer        | "outer segment"
}

// A line, and the stretch of √area that it covers between the contours. `own` is the contours of
// that stretch, fitted by themselves.
pub data Segment { side: Side, line: Line, own: Trend, from: F64, to: F64 }

// Why the break is where it is. It's `nudged` if her choice would leave a segment short of
// contours.
pub type Placement = at_crossing | midway | chosen | nudged

pub data Break { x: F64, placement: Placement }

// Each segment is fitted to its own contours alone, so that neither can hide a fault in the other.
pub type Fit = one(Segment) | two(inner: Segment, outer: Segment, joint: Break)

pub fn Fit.innermost(self) -> Segment {
  match self {
    :one(segment) | :two(segment, _, _) => segment
  }
}

pub fn Fit.outermost(self) -> Segment {
  match self {
    :one(segment) | :two(_, segment, _) => segment
  }
}

pub fn Fit.segments(self) -> List<Segment> {
  match self {
    :one(only) => [only]
    :two(inner, outer, _) => [inner, outer]
  }
}

pub fn Fit.segment(self, side: Side) -> Segment? { @segments().first_where(it => it.side == side) }

pub fn Fit.joint(self) -> Break? {
  if self is :two(_, _, joint) { joint } else { none }
}

// The points have to be in order of x, here and below.
pub fn one_segment(points: [Plotted]) -> Fit? {
  own = try Trend.through(points)
  :one(Segment {
    side: :only,
    line: own.line,
    own,
    from: points[0].x,
    to: points[points.size - 1].x,
  })
}

// This is none unless each segment can have two contours of different areas.
pub fn two_segments(points: [Plotted], chosen_break: F64?) -> Fit? {
  candidates = splits(points)
  split = try match chosen_break {
    some(x) => candidates.min_by(it => (it.nearest_in_gap(x) - x).abs())
    none => candidates.min_by(
      it => it.inner.line.misfit(it.inner.points) + it.outer.line.misfit(it.outer.points)
    )
  }

  joint = split.place_break(chosen_break)
  :two(
    Segment {
      side: :inner,
      line: split.inner.line,
      own: split.inner,
      from: points[0].x,
      to: joint.x,
    },
    Segment {
      side: :outer,
      line: split.outer.line,
      own: split.outer,
      from: joint.x,
      to: points[points.size - 1].x,
    },
    joint,
  )
}

// The least and the greatest √area that a break can have.
pub fn break_limits(points: [Plotted]) -> (F64, F64)? {
  candidates = splits(points)
  ((try candidates.first()).gap_start, (try candidates.last()).gap_end)
}

// A way to share the points between two lines. The break goes in the gap between the two groups.
type Split { inner: Trend, outer: Trend, gap_start: F64, gap_end: F64 }

fn splits(points: [Plotted]) -> List<Split> {
  var found = List<Split>()
  for count in 1..points.size {
    (gap_start, gap_end) = (points[count - 1].x, points[count].x)
    inner = Trend.through(points[..count]) else continue
    outer = Trend.through(points[count..]) else continue
    if gap_start < gap_end { found.push(Split { inner, outer, gap_start, gap_end }) }
  }

  found
}

fn Split.nearest_in_gap(self, x: F64) -> F64 { x.clamp(@gap_start, @gap_end) }

fn Split.place_break(self, chosen: F64?) -> Break {
  if chosen is some(wanted) {
    x = @nearest_in_gap(wanted)
    return Break { x, placement: if x == wanted { :chosen } else { :nudged } }
  }

  if @inner.line.crossing(@outer.line) is some(x) and @gap_start <= x <= @gap_end {
    return Break { x, placement: :at_crossing }
  }

  Break { x: (@gap_start + @gap_end) / 2.0, placement: :midway }
}
