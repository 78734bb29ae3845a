// Thickness as θ × (x/λ)^(n−2) × exp(−(x/λ)^n), where x is √area (Bonadonna and Costa, 2012). For
// any one n, that's a straight line of ln(thickness) − (n−2) ln x against x^n.
import ./line { Line, Plotted, Trend, are_outward, cubic_metres_per_cm_km2, rounding }
import ./portions { Zone }
import ./segments { break_stops, has_four_areas }

// An n that's tried, in hundredths.
pub type Shape = Int where least_shape <= it <= greatest_shape

pub const least_shape = 20
const greatest_shape = 200

// `trend` is the straight line for that n, and the contours' √areas run from `from` to `to`.
pub data Weibull { shape: Shape, trend: Trend, from: F64, to: F64 }

// This is none unless there are four different areas. The points are in order of x.
pub fn Weibull.through(points: [Plotted]) -> Weibull? {
  claim if are_outward(points) and result is not none { has_four_areas(points) }
  claim if result is some(curve) {
    not points.is_empty()
      and identical((curve.from, curve.to), (points[0].x, points[points.size - 1].x))
  }

  if break_stops(points) is none { return none }

  var scores = List<Score>()
  for shape in least_shape..=greatest_shape {
    if squared_misses(points, shape) is some(squares) {
      scores.push(Score { shape, misses: squares.sqrt() })
    }
  }

  shape = try winner(scores)
  trend = try straightened(points, shape)
  Weibull { shape, trend, from: points[0].x, to: points[points.size - 1].x }
}

// `misses` is the root of the sum of squared misses.
type Score { shape: Shape, misses: F64 }

// The n with the least misses, and the smallest of any that tie.
fn winner(scores: [Score]) -> Shape? {
  claim (result is none) == scores.is_empty()
  claim if result is some(shape) and scores.map(it => it.misses).min() is some(least) {
    (any it in scores { it.shape == shape and not (it.misses > least + 1e-10) })
      and every it in scores { it.shape >= shape or it.misses > least + 1e-10 }
  }

  least = try scores.map(it => it.misses).min()
  scores.filter(it => not (it.misses > least + rounding)).min_by(it => it.shape)?.shape
}

// This is none if the areas are so close that their x^n are all the same float.
fn straightened(points: [Plotted], shape: Shape) -> Trend? {
  n = n_of(shape)
  Trend.through(points.map(it => Plotted { ..it, x: it.x.pow(n), y: it.y - (n - 2.0) * it.x.ln() }))
}

// These are the misses of the least-squares line itself, even if it's so gentle that it counts as
// level.
pub fn squared_misses(points: [Plotted], shape: Shape) -> F64? {
  trend = try straightened(points, shape)
  Line { ..trend.line, thinning: -trend.sum_xy / trend.sum_xx }.misfit(trend.points)
}

pub fn n_of(shape: Shape) -> F64 { F64(shape) / 100.0 }

pub fn Weibull.n(self) -> F64 { n_of(@shape) }

// Its own n, and the ones on either side that were tried.
pub fn Weibull.nearby_shapes(self) -> List<Shape> {
  [-1, 0, 1].filter_map(step => Shape.of(@shape + step))
}

// The rate at which its line falls, which is λ^(−n).
pub fn Weibull.fall(self) -> F64 { @trend.line.thinning }

// A line that doesn't fall has no λ or θ.
pub fn Weibull.lambda(self) -> F64? {
  if @fall() > 0.0 { @fall().pow(-1.0 / @n()) } else { none }
}

pub fn Weibull.theta(self) -> F64? {
  (@trend.line.y_at(0.0) + (@n() - 2.0) * (try @lambda()).ln()).exp()
}

// The log of the thickness, for any x above zero.
pub fn Weibull.y_at(self, x: F64) -> F64 { @trend.line.y_at(x.pow(@n())) + (@n() - 2.0) * x.ln() }

pub fn Weibull.volume_in(self, zone: Zone) -> F64 {
  require @fall() > 0.0

  match zone {
    :near => @volume_between(0.0, @from)
    :measured => @volume_between(@from, @to)
    :distant => @volume_beyond(@to)
  }
}

// In cubic metres. Subtracting one tail from the other would lose a gentle curve's figures.
fn Weibull.volume_between(self, from: F64, to: F64) -> F64 {
  require @fall() > 0.0

  @volume_beyond(from) * -(-@fall() * (to.pow(@n()) - from.pow(@n()))).expm1()
}

// This is 2θλ² ÷ n × exp(−(x/λ)^n), by way of the line, since θ and λ can be vast.
fn Weibull.volume_beyond(self, x: F64) -> F64 {
  proved require @fall() > 0.0

  2.0 * @trend.line.thickness_at(x.pow(@n())) / (@n() * @fall()) * cubic_metres_per_cm_km2
}
