// The four ways to follow the ash's thickness outward from the vent.
import ./line { Plotted, Trend, rounding }
import ./power_law { PowerLaw }
import ./segments { Segments }
import ./study { FitKind }
import ./weibull { Weibull }

pub type Fit = segments(Segments) | power_law(PowerLaw) | weibull(Weibull)

// What was fitted, which may be one segment where she asked for two.
pub fn Fit.kind(self) -> FitKind {
  match self {
    :segments(:one(_)) => :one_segment
    :segments(:two(_, _, _)) => :two_segments
    :power_law(_) => :power_law
    :weibull(_) => :weibull
  }
}

// The straight line that a curve comes from, on that curve's own axes.
pub fn Fit.trend(self) -> Trend? {
  match self {
    :segments(_) => none
    :power_law(law) => law.trend
    :weibull(curve) => curve.trend
  }
}

// The log of the fitted thickness, for any x above zero.
pub fn Fit.y_at(self, x: F64) -> F64 {
  match self {
    :segments(segments) => segments.segment_at(x).line.y_at(x)
    :power_law(law) => law.y_at(x)
    :weibull(curve) => curve.y_at(x)
  }
}

// How far a contour's log thickness is above the fit's. Rounding alone isn't a miss.
pub fn Fit.miss(self, point: Plotted) -> F64 {
  miss = point.y - @y_at(point.x)
  if miss.abs() < rounding { 0.0 } else { miss }
}

pub fn Fit.typical_miss(self, points: [Plotted]) -> F64 {
  (points.sum(it => @miss(it).powi(2)) / F64(points.size)).sqrt()
}
