// The four ways to follow the ash's thickness outward from the vent.
import ./fit { Fit }
import ./power_law { PowerLaw }
import ./study { Method }
import ./weibull { Weibull }

pub type Model = straight(Fit) | power_law(PowerLaw) | weibull(Weibull)

// What was fitted, which may be one segment where she asked for two.
pub fn Model.method(self) -> Method {
  match self {
    :straight(:one(_)) => :one_segment
    :straight(:two(_, _, _)) => :two_segments
    :power_law(_) => :power_law
    :weibull(_) => :weibull
  }
}
