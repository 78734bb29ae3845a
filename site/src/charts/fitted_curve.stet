// The power law or the Weibull curve, as it's drawn on the plot.
import ../rules/fit { Fit }
import ../rules/power_law { End }
import ../state/selection
import ./parts { widening_steps }
import ./scale { Scale }

// The contours run from `from` to `to`.
pub view FittedCurve(fit: Fit, from: F64, to: F64, across: Scale, up: Scale) {
  // The Weibull curve has no thickness at the vent itself.
  beside_the_vent = min(from, across.per_pixel()) / 10.0

  if fit is :power_law(law) {
    near = [0.0] + widening_steps(law.near.x, from)
    far = widening_steps(to, min(law.far.x, across.high))
    <path class="extension" d={path_of(fit, near, across, up)}/>
    <path class="extension" d={path_of(fit, far, across, up)}/>
    for end in End.all.filter(it => law.limit(it).x <= across.high) {
      x = across.at(law.limit(end).x)
      <line
        class="limit {end.name}"
        class.lit={selection.is_lit(:limit(end))}
        x1={x}
        x2={x}
        y1={up.start}
        y2={up.end}
      />
    }
  } else {
    <path class="extension" d={path_of(fit, widening_steps(beside_the_vent, from), across, up)}/>
    <path class="extension" d={path_of(fit, widening_steps(to, across.high), across, up)}/>
  }
  <path class="segment only" d={path_of(fit, widening_steps(from, to), across, up)}/>
}

// A browser can't dash a line of any length, so one that's far off the plot is held nearer to it.
fn path_of(fit: Fit, places: [F64], across: Scale, up: Scale) -> Text {
  corners = places.map(x => "{across.at(x)} {up.at(fit.y_at(x)).clamp(-5000.0, 5000.0)}")
  "M{corners.join("L")}"
}
