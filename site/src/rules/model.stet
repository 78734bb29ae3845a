// The four ways to follow the ash's thickness outward from the vent.
import ./fit { Fit }
import ./line { Plotted, Trend, rounding }
import ./power_law { PowerLaw }
import ./study { Method }
import ./weibull { Weibull }

pub type Model = straight(Fit) | power_law(PowerLaw) | weibull(Weibull)

// What was fitted, which may be one segment where she asked for two.
pub fn Model.method(self) -> Method {
  match self {
    :straight(:one(_)) => :one_segment
    :straight(:two(_, _, _)) => :two_segments
    :power_law(_) => :power_law
    :weibull(_) => :weibull
  }
}

// The straight line that a curve comes from, on that curve's own axes.
pub fn Model.trend(self) -> Trend? {
  match self {
    :straight(_) => none
    :power_law(law) => law.trend
    :weibull(curve) => curve.trend
  }
}

// The log of the fitted thickness, for any x above zero.
pub fn Model.y_at(self, x: F64) -> F64 {
  match self {
    :straight(fit) => fit.segment_at(x).line.y_at(x)
    :power_law(law) => law.y_at(x)
    :weibull(curve) => curve.y_at(x)
  }
}

// How far a contour's log thickness is above the fit's. Rounding alone isn't a miss.
pub fn Model.miss(self, point: Plotted) -> F64 {
  miss = point.y - @y_at(point.x)
  if miss.abs() < rounding { 0.0 } else { miss }
}

pub fn Model.typical_miss(self, points: [Plotted]) -> F64 {
  (points.sum(it => @miss(it).powi(2)) / F64(points.size)).sqrt()
}
