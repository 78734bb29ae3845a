// Thickness as C × x^(−m), where x is √area (Bonadonna and Houghton, 2005). Its volume is infinite
// at one end or the other, so it's only followed between two limits.
import ./line { Plotted, Trend, are_outward, cubic_metres_per_cm_km2 }
import ./portions { Zone }
import ./units { TypedLimit }

pub type End = near | far

// Why a limit is where it is. It's `nudged` if what she typed would cut into the contours.
pub type Origin = blank | typed | nudged

// The √area at which the power law levels off, or ends.
pub data Limit { x: F64, origin: Origin }

// `trend` is the line of ln(thickness) against ln x, so its thinning rate is m. The contours'
// √areas run from `from` to `to`.
pub data PowerLaw { trend: Trend, from: F64, to: F64, near: Limit, far: Limit }

// It runs from the innermost contour to the outermost, and each limit is where she typed it, or as
// near to that as the contours allow, and its origin says which.
pub spec fn PowerLaw.honours(
  self,
  points: [Plotted],
  near_limit: TypedLimit?,
  far_limit: TypedLimit?,
) -> Bool {
  if points.is_empty() { return false }
  (first, last) = (points[0].x, points[points.size - 1].x)
  is_near_right = match (@near.origin, near_limit) {
    (:blank, none) => identical(@near.x, first / 2.0)
    (:typed, some(typed)) => @near.x == typed and not (typed > first)
    (:nudged, some(typed)) => @near.x == first and typed > first
    else => false
  }

  is_far_right = match (@far.origin, far_limit) {
    (:blank, none) => identical(@far.x, 3.0 * last)
    (:typed, some(typed)) => @far.x == typed and not (typed < last)
    (:nudged, some(typed)) => @far.x == last and typed < last
    else => false
  }

  identical((@from, @to), (first, last)) and is_near_right and is_far_right
}

// This is none unless there are two different areas. The points are in order of x.
pub fn PowerLaw.through(
  points: [Plotted],
  near_limit: TypedLimit?,
  far_limit: TypedLimit?,
) -> PowerLaw? {
  claim if result is some(law) { law.honours(points, near_limit, far_limit) }

  // Whatever she types, no measured ash is cut off or levelled.
  claim if are_outward(points) and result is some(law) {
    every point in points { law.near.x <= point.x <= law.far.x }
  }

  trend = try Trend.through(points.map(it => Plotted { ..it, x: it.x.ln() }))
  (from, to) = (points[0].x, points[points.size - 1].x)
  near = match near_limit {
    none => Limit { x: from / 2.0, origin: :blank }
    some(x) if x > from => Limit { x: from, origin: :nudged }
    some(x) => Limit { x, origin: :typed }
  }

  far = match far_limit {
    none => Limit { x: 3.0 * to, origin: :blank }
    some(x) if x < to => Limit { x: to, origin: :nudged }
    some(x) => Limit { x, origin: :typed }
  }

  PowerLaw { trend, from, to, near, far }
}

pub fn PowerLaw.exponent(self) -> F64 { @trend.line.thinning }

// The C of the formula, which is its thickness at 1 km.
pub fn PowerLaw.coefficient(self) -> F64 { @trend.line.thickness_at(0.0) }

pub fn PowerLaw.limit(self, end: End) -> Limit {
  if end == :near { @near } else { @far }
}

// The log of the thickness, for any x up to the far limit.
pub fn PowerLaw.y_at(self, x: F64) -> F64 { @trend.line.y_at(max(x, @near.x).ln()) }

pub fn PowerLaw.volume_in(self, zone: Zone) -> F64 {
  match zone {
    :near => @volume_inside(@from)
    :measured => volume_between(@trend, @from, @to)
    :distant => volume_between(@trend, @to, @far.x)
  }
}

// In cubic metres, for any x from the near limit to the far one.
pub fn PowerLaw.volume_inside(self, x: F64) -> F64 {
  disc(@trend, @near.x) + volume_between(@trend, @near.x, x)
}

// The cubic metres inside x, if they all had the thickness that's there.
fn disc(trend: Trend, x: F64) -> F64 {
  trend.line.thickness_at(x.ln()) * x * x * cubic_metres_per_cm_km2
}

// This is 2C (b^(2−m) − a^(2−m)) ÷ (2 − m), in a form that keeps its figures when m is close to 2.
fn volume_between(trend: Trend, from: F64, to: F64) -> F64 {
  (power, span) = (2.0 - trend.line.thinning, (to / from).ln())
  2.0 * disc(trend, from) * (if power == 0.0 { span } else { (power * span).expm1() / power })
}
