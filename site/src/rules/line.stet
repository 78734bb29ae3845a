// Least-squares lines, which every fit is made from, and the volume of ash under a segment's line.
// What x and y are depends on the fit:
// - for segments, √area in km and ln(thickness in cm), as on the plot
// - for the power law, ln(√area) and ln(thickness)
// - for the Weibull curve, (√area)^n and ln(thickness) − (n − 2) ln(√area).

// One centimetre of ash over one square kilometre.
pub const cubic_metres_per_cm_km2 = 10_000.0

// A line whose y changes by less than this across its points is level. Otherwise rounding could
// give a level line a slope of 1e-17, and so a volume.
const least_change = 1e-6

// Two places, or two fits' misses, that are closer than this differ only by rounding.
pub const rounding = 1e-10

// The contour with this id, on one fit's axes. A Working's own points are on the plot's.
pub data Plotted { id: Int, x: F64, y: F64 }

// The points are in order of x, which is finite and never negative, as a √area is.
pub spec fn are_outward(points: [Plotted]) -> Bool {
  every i, point in points {
    0.0 <= point.x and point.x.is_finite() and every j in 0..i { points[j].x <= point.x }
  }
}

pub spec fn has_two_areas(points: [Plotted]) -> Bool {
  any a in points {
    any b in points { a.x < b.x }
  }
}

// A line through the spot (x, y), which falls by `thinning` for each step of x. For a segment,
// that's the k in T = T₀ e^(−kx). The prover can't bound a logarithm, so that these are all numbers
// is checked whenever a line is made.
pub data Line { x: F64, y: F64, thinning: F64 }
  where x.is_finite() and y.is_finite() and thinning.is_finite()

// Some points fitted by themselves. The line's spot is their mean, (x̄, ȳ).
pub data Trend {
  points: List<Plotted>,
  // The sums of (x − x̄)² and (x − x̄)(y − ȳ).
  sum_xx: F64,
  sum_xy: F64,
  line: Line,
}

// The least-squares line through points that are in order of x. It takes two different x.
pub fn Trend.through(points: [Plotted]) -> Trend? {
  claim if result is some(trend) { identical(trend.points, points) }
  claim if are_outward(points) { (result is not none) == has_two_areas(points) }

  span = (try points.last()).x - (try points.first()).x
  if span <= 0.0 { return none }

  mean_x = points.sum(it => it.x) / F64(points.size)
  mean_y = points.sum(it => it.y) / F64(points.size)
  sum_xx = points.sum(it => (it.x - mean_x).powi(2))
  sum_xy = points.sum(it => (it.x - mean_x) * (it.y - mean_y))
  line = Line { x: mean_x, y: mean_y, thinning: thinning_of(sum_xy / sum_xx, span) }
  Trend { points, sum_xx, sum_xy, line }
}

// How firmly the points hold their line at x. Pulling it d away from its height there, and letting
// it tilt to suit, adds this times d² to the sum of squared misses.
pub fn Trend.weight_at(self, x: F64) -> F64 {
  1.0 / (1.0 / F64(@points.size) + (x - @line.x).powi(2) / @sum_xx)
}

// The line that's closest to the points, of those that pass through (x, y). `span` is the stretch
// of x that it will cover.
pub fn Trend.pinned_at(self, x: F64, y: F64, span: F64) -> Line {
  (count, across, up) = (F64(@points.size), @line.x - x, @line.y - y)
  slope = (@sum_xy + count * across * up) / (@sum_xx + count * across * across)
  Line { x, y, thinning: thinning_of(slope, span) }
}

fn thinning_of(slope: F64, span: F64) -> F64 {
  if slope.abs() * span < least_change { 0.0 } else { -slope }
}

pub fn Line.y_at(self, x: F64) -> F64 { @y - @thinning * (x - @x) }

// This is in cm where y is ln(thickness), which it isn't on the Weibull curve's axes.
pub fn Line.thickness_at(self, x: F64) -> F64 { @y_at(x).exp() }

// The sum of the squares of the points' heights above or below the line.
pub fn Line.misfit(self, points: [Plotted]) -> F64 {
  points.sum(it => (it.y - @y_at(it.x)).powi(2))
}

pub fn Line.crossing(self, other: Line) -> F64? {
  if @thinning == other.thinning { return none }
  (@y_at(0.0) - other.y_at(0.0)) / (@thinning - other.thinning)
}

// The rest of this file is only for segments, so x is √area. The method is Pyle's (1989), as
// Fierstein and Nathenson (1992) extended it to two segments.

// The cubic metres that lie outside the contour whose √area is x, however far the ash goes.
pub fn Line.volume_beyond(self, x: F64) -> F64 {
  proved require @thinning > 0.0

  @tail(x)
}

// The cubic metres that lie between two contours. That's finite even if the line doesn't thin.
pub fn Line.volume_between(self, from: F64, to: F64) -> F64 {
  is_gentle = (@thinning * (to - from)).abs() < 0.1
  if is_gentle { @gentle_volume(from, to - from) } else { @tail(from) - @tail(to) }
}

// Where the thickness hardly changes, the two tails are vast and nearly equal, so their difference
// is mostly rounding. This is the same integral as a series, which ten terms take to the last bit.
fn Line.gentle_volume(self, from: F64, width: F64) -> F64 {
  var sum = 0.0, factor = 1.0
  for n in 1..=10 {
    sum += factor * (from / F64(n) + width / F64(n + 1))
    factor *= -@thinning * width / F64(n)
  }

  2.0 * @thickness_at(from) * width * sum * cubic_metres_per_cm_km2
}

// The integral of thickness over area, with its sign turned so that it counts from x outward.
fn Line.tail(self, x: F64) -> F64 {
  2.0 * @thickness_at(x) * (1.0 + @thinning * x) / @thinning.powi(2) * cubic_metres_per_cm_km2
}
