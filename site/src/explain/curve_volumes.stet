// The sums behind the volumes under the power law and the Weibull curve.
import ../rules/line { Trend }
import ../rules/portions { Zone }
import ../rules/power_law { PowerLaw }
import ../rules/weibull { Weibull }
import ./figures { Figure }
import ./line_arithmetic { about_units, gentle, steep, x_of }
import ./sum { Explanation, Sum }

// Part of a sum, as `Sum.new` takes it.
type Piece { pattern: Text, figures: List<Figure> }

pub fn explain_power_law_portion(law: PowerLaw, zone: Zone) -> Explanation {
  (first, last) = end_contours(law.trend)
  (a, b, ratio, stretch) = match zone {
    :near => (
      Figure.limit(:near),
      first,
      law.from / law.near.x,
      "near limit, at a, to the innermost contour",
    )
    :measured => (first, last, law.to / law.from, "innermost contour, at a, to the outermost")
    :distant =>
      (last, Figure.limit(:far), law.far.x / law.to, "last contour, at a, to the far limit")
  }

  (inner, outer) = (disc(law, a), disc(law, b))
  var note = "This is the ash under the power law from the {stretch}, at b. T(x) is the law’s "
    + "thickness at x."
  var formula = "2 ÷ (m − 2) × [a² T(a) − b² T(b)]"
  var pattern = "2 ÷ (# − 2)\n× [{inner.pattern}\n− {outer.pattern}]"
  var figures = [Figure.curve(:fall)] + inner.figures + outer.figures
  if (law.exponent() - 2.0).abs() * ratio.ln() < gentle {
    note += " Here x² T(x) is the same at both ends, or nearly, as it is whenever m is 2."
    formula = "ln(b ÷ a) × [a² T(a) + b² T(b)]"
    pattern = "ln(# ÷ #)\n× [{inner.pattern}\n+ {outer.pattern}]"
    figures = [b, a] + inner.figures + outer.figures
  }

  if zone == :near {
    note += " The first term is the ash inside the near limit, where it’s level."
    formula = "a² T(a)\n+ {formula}"
    pattern = "({inner.pattern}\n+ {pattern})"
    figures = inner.figures + figures
  }

  Explanation { note: "{note} {about_units}", formula, sum: Sum("{pattern}\n× 10,000", figures) }
}

// This is x² T(x). A steep law's C is too vast or too tiny for a calculator, so its thickness is
// followed from the contours' mean instead.
fn disc(law: PowerLaw, x: Figure) -> Piece {
  m = Figure.curve(:fall)
  if law.exponent() * law.trend.line.x.abs() > steep {
    return Piece {
      pattern: "(#)² × exp(#\n− # × (ln(#) − #))",
      figures: [x, :curve(:mean_z), m, x, :curve(:mean_u)],
    }
  }

  Piece { pattern: "(#)² × #\n× (#)^(−#)", figures: [x, :curve(:coefficient), x, m] }
}

// The patterns for 2θλ² ÷ n, which is all of the ash, and for (x/λ)^n.
const all_ash = "2 × # × (#)² ÷ #"
const scaled = "(# ÷ #)^#"

pub fn explain_weibull_portion(curve: Weibull, zone: Zone) -> Explanation {
  (first, last) = end_contours(curve.trend)
  (lambda, n) = (Figure.curve(:lambda), Figure.curve(:shape))
  a: List<Figure> = [first, lambda, n]
  b: List<Figure> = [last, lambda, n]
  (at_first, at_last) =
    (curve.fall() * curve.from.pow(curve.n()), curve.fall() * curve.to.pow(curve.n()))

  (formula, share) = match zone {
    :near if at_first < gentle => (
      "(a/λ)^n × exp(−(a/λ)^n ÷ 2)",
      Piece { pattern: "{scaled}\n× exp(−{scaled} ÷ 2)", figures: a + a },
    )
    :near => ("[1 − exp(−(a/λ)^n)]", Piece { pattern: "[1 − exp(−{scaled})]", figures: a })
    :measured if at_last - at_first < gentle => (
      "[(b/λ)^n − (a/λ)^n]\n× exp(−[(a/λ)^n + (b/λ)^n] ÷ 2)",
      Piece {
        pattern: "[{scaled}\n− {scaled}]\n× exp(−[{scaled}\n+ {scaled}] ÷ 2)",
        figures: b + a + a + b,
      },
    )
    :measured => (
      "[exp(−(a/λ)^n) − exp(−(b/λ)^n)]",
      Piece { pattern: "[exp(−{scaled})\n− exp(−{scaled})]", figures: a + b },
    )
    :distant => ("exp(−(b/λ)^n)", Piece { pattern: "exp(−{scaled})", figures: b })
  }

  Explanation {
    note: "This is the ash under the Weibull curve {weibull_stretch(zone)}. {about_units}",
    formula: "2θλ² ÷ n\n× {formula}",
    sum: Sum(
      "{all_ash}\n× {share.pattern}\n× 10,000",
      [Figure.curve(:theta), lambda, n] + share.figures,
    ),
  }
}

table weibull_stretch(zone: Zone) -> Str {
  :near     => "from the vent to the innermost contour, at a"
  :measured => "from the innermost contour, at a, to the outermost, at b"
  :distant  => "from the last contour, at b, without end"
}

// The √areas of the innermost contour and the outermost.
fn end_contours(trend: Trend) -> (Figure, Figure) {
  (x_of(trend.points[0]), x_of(trend.points[trend.points.size - 1]))
}
