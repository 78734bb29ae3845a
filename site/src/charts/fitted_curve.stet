// The power law or the Weibull curve, as it's drawn on the plot.
import ../explain/figures { CurveFact, Figure }
import ../explain/phrase { Term }
import ../rules/fit { Fit }
import ../rules/power_law { End }
import ../state/selection
import ./parts { widening_steps }
import ./scale { Scale }

// The contours run from `from` to `to`.
pub view FittedCurve(fit: Fit, from: F64, to: F64, across: Scale, up: Scale) {
  // The Weibull curve has no thickness at the vent itself.
  beside_the_vent = min(from, across.per_pixel()) / 10.0

  if fit is :power_law(law) {
    near = [0.0] + widening_steps(law.near.x, from)
    far = widening_steps(to, min(law.far.x, across.high))
    <path class="extension" d={path_of(fit, near, across, up)}/>
    <path class="extension" d={path_of(fit, far, across, up)}/>
    for end in End.all.filter(it => law.limit(it).x <= across.high) {
      x = across.at(law.limit(end).x)
      <line
        class="limit {end.name}"
        class.lit={selection.is_lit(:limit(end))}
        x1={x}
        x2={x}
        y1={up.start}
        y2={up.end}
      />
    }
  } else {
    <path class="extension" d={path_of(fit, widening_steps(beside_the_vent, from), across, up)}/>
    <path class="extension" d={path_of(fit, widening_steps(to, across.high), across, up)}/>
  }
  <path class="segment only" d={path_of(fit, widening_steps(from, to), across, up)}/>
}

// A browser can't dash a line of any length, so one that's far off the plot is held nearer to it.
fn path_of(fit: Fit, places: [F64], across: Scale, up: Scale) -> Text {
  corners = places.map(x => "{across.at(x)} {up.at(fit.y_at(x)).clamp(-5000.0, 5000.0)}")
  "M{corners.join("L")}"
}

// A note on the plot, which belongs above the curve at x.
pub data Remark { title: Text, terms: List<Term<Figure>>, x: F64, is_extrapolated: Bool = false }

// `edge` is the greatest √area on the plot.
pub fn remarks_on(fit: Fit, edge: F64) -> List<Remark> {
  match fit {
    :segments(_) => []
    :power_law(law) => [
      Remark {
        title: "The near limit",
        terms: [:words("levels the ash inside "), :number(:limit(:near))],
        x: law.near.x,
        is_extrapolated: true,
      },
      Remark {
        title: if law.far.x > edge { "The far limit, off the plot →" } else { "The far limit" },
        terms: [:words("ends the ash at "), :number(:limit(:far))],
        x: min(law.far.x, edge),
        is_extrapolated: true,
      },
      Remark {
        title: "The power law",
        terms: named("C = ", :coefficient) + named(", m = ", :fall),
        x: 0.6 * law.from + 0.4 * law.to,
      },
    ]
    :weibull(curve) => {
      sizes: List<Term<Figure>> = if curve.fall() > 0.0 {
        named(", λ = ", :lambda) + named(", θ = ", :theta)
      } else {
        [:words(", and never runs out")]
      }

      [
        Remark {
          title: "The Weibull curve",
          terms: named("n = ", :shape) + sizes,
          x: 0.6 * curve.from + 0.4 * curve.to,
        },
      ]
    }
  }
}

fn named(name: Str, fact: CurveFact) -> List<Term<Figure>> {
  [:words(name), :number(Figure.curve(fact))]
}
