// The sums behind the power law and the Weibull curve.
import ../rules/fit { Fit }
import ../rules/line { Plotted }
import ../rules/power_law { End, PowerLaw }
import ./figures { Axis, CurveFact, Figure }
import ./line_arithmetic { mean, x_of, y_of }
import ./sum { Explanation, Sum, repeated }

pub fn explain_straightened(fit: Fit, id: Int, axis: Axis) -> Explanation {
  x = Figure.contour(id, :root_area)
  if fit is :power_law(_) {
    return Explanation {
      note: "A power law is a straight line of log thickness against this.",
      formula: "u = ln x",
      sum: Sum("ln(#)", [x]),
    }
  }

  note =
    "For any one n, a Weibull curve is a straight line of z = y − (n − 2) ln x against u = x^n."
  match axis {
    :u => Explanation { note, formula: "u = x^n", sum: Sum("(#)^#", [x, :curve(:shape)]) }
    :z => Explanation {
      note,
      formula: "z = y − (n − 2) ln x",
      sum: Sum("# − (# − 2)\n× ln(#)", [:contour(id, :log_thickness), :curve(:shape), x]),
    }
  }
}

pub fn explain_curve(fit: Fit, fact: CurveFact) -> Explanation? {
  points = try fit.trend()?.points
  (mean_u, mean_z, fall) = (Figure.curve(:mean_u), Figure.curve(:mean_z), Figure.curve(:fall))
  (z, z_bar) = if fit is :power_law(_) { ("y", "ȳ") } else { ("z", "z̄") }

  match fact {
    :mean_u => mean("ū = Σu ÷ contours", points.map(u_of))
    :mean_z => mean("{z_bar} = Σ{z} ÷ contours", points.map(it => z_of(fit, it)))
    :sum_uu => Explanation {
      note: "This is how widely the contours are spread along the line that the curve comes from.",
      formula: "Σ (u − ū)²",
      sum: Sum(
        repeated("(# − #)²", points.size, "\n+ "),
        points.flat_map(it => [u_of(it), mean_u]),
      ),
    }
    :sum_uz => Explanation {
      note: "This is negative when the line that the curve comes from falls.",
      formula: "Σ (u − ū)({z} − {z_bar})",
      sum: Sum(
        repeated("(# − #)\n× (# − #)", points.size, "\n+ "),
        points.flat_map(it => [u_of(it), mean_u, z_of(fit, it), mean_z]),
      ),
    }
    :fall => Explanation {
      note: "This is the downward slope of the least-squares line of {z} against u. There’s a "
        + "volume only if it’s above zero.",
      formula: "{if fit is :power_law(_) { "m" } else { "k" }} = −Σ(u − ū)({z} − {z_bar}) ÷ Σ(u − ū)²",
      sum: Sum("−# ÷ #", [:curve(:sum_uz), :curve(:sum_uu)]),
    }
    :coefficient => Explanation {
      note: "This is the thickness that the formula gives where √area is 1 km.",
      formula: "C = exp(ȳ + m ū)",
      sum: Sum("exp(#\n+ # × #)", [mean_z, fall, mean_u]),
    }
    :shape => {
      :weibull(curve) = fit else return none
      Explanation {
        note: "Each n from 0.20 to 2.00, in hundredths, has its own least-squares line. This one’s "
          + "squared misses sum least, and a tie goes to the smallest n. Here is that sum, beside "
          + "its neighbours’.",
        counted: curve.nearby_shapes().map(shape => Figure.misses(shape)),
        picked_as: "The n with the least sum of squared misses",
      }
    }
    :lambda => Explanation {
      note: "This sets how far the ash reaches. Here k is the fall of the curve’s line.",
      formula: "λ = k^(−1 ÷ n)",
      sum: Sum("(#)^(−1 ÷ #)", [fall, :curve(:shape)]),
    }
    :theta => Explanation {
      note: "This sets how thick the ash is. Where √area is λ, the thickness is θ × exp(−1).",
      formula: "θ = exp(z̄ + k ū) × λ^(n − 2)",
      sum: Sum("exp(#\n+ # × #)\n× (#)^(# − 2)", [
        mean_z,
        fall,
        mean_u,
        :curve(:lambda),
        :curve(:shape),
      ]),
    }
  }
}

pub fn explain_misses(points: [Plotted]) -> Explanation {
  Explanation {
    note: "With this n, take the least-squares line of y − (n − 2) ln x against x^n. This adds up "
      + "the squares of how far it misses each contour. Their x and y are these.",
    counted: points.flat_map(it => [x_of(it), y_of(it)]),
  }
}

pub fn explain_limit(law: PowerLaw, end: End) -> Explanation {
  points = law.trend.points
  (contour, which, effect) = match end {
    :near => (points[0], "innermost", "Inside this, the thickness stays at its value here.")
    :far => (points[points.size - 1], "outermost", "Beyond this there’s no ash.")
  }

  match law.limit(end).origin {
    :typed => Explanation { note: "You typed this limit. {effect}" }
    :nudged => Explanation {
      note: "The limit that you typed would cut off some of the contours, so it’s nudged to the "
        + "{which} one. {effect}",
      formula: "√area",
      sum: Sum("√(#)", [:contour(contour.id, :area)]),
    }
    :blank => Explanation {
      note: "You left this limit blank, so it’s taken from the {which} contour. {effect}",
      formula: if end == :near { "x ÷ 2" } else { "x × 3" },
      sum: Sum(if end == :near { "# ÷ 2" } else { "# × 3" }, [x_of(contour)]),
    }
  }
}

pub fn u_of(point: Plotted) -> Figure { :straightened(point.id, :u) }

pub fn z_of(fit: Fit, point: Plotted) -> Figure {
  if fit is :power_law(_) { y_of(point) } else { :straightened(point.id, :z) }
}
