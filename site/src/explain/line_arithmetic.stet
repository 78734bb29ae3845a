// The sums behind the fitted lines, and behind the volumes under them.
import ../rules/fit { Fit, Segment, Side }
import ../rules/line { Plotted }
import ../rules/portions { Zone }
import ./figures { Figure, LineFact }
import ./sum { Explanation, Sum, repeated }

const about_units = "A centimetre of ash over a square kilometre is 10,000 m³."

pub fn explain_line(fit: Fit, side: Side, fact: LineFact) -> Explanation? {
  segment = try fit.segment(side)
  points = segment.own.points
  (mean_x, mean_y, k) =
    (Figure.line(side, :mean_x), Figure.line(side, :mean_y), Figure.line(side, :thinning))

  match fact {
    :mean_x => mean("x̄ = Σx ÷ n", points.map(x_of))
    :mean_y => mean("ȳ = Σy ÷ n", points.map(y_of))
    :sum_xx => Explanation {
      note: "This is how widely the contours are spread across the plot.",
      formula: "Σ (x − x̄)²",
      sum: Sum(
        repeated("(# − #)²", points.size, "\n+ "),
        points.flat_map(it => [x_of(it), mean_x]),
      ),
    }
    :sum_xy => Explanation {
      note: "This is negative when the larger contours are the thinner ones.",
      formula: "Σ (x − x̄)(y − ȳ)",
      sum: Sum(
        repeated("(# − #)\n× (# − #)", points.size, "\n+ "),
        points.flat_map(it => [x_of(it), mean_x, y_of(it), mean_y]),
      ),
    }
    :thinning => Explanation {
      note: "This is the downward slope of the least-squares line. The ash thins with distance "
        + "only if it’s above zero.",
      formula: "k = −Σ(x − x̄)(y − ȳ) ÷ Σ(x − x̄)²",
      sum: Sum("−# ÷ #", [:line(side, :sum_xy), :line(side, :sum_xx)]),
    }
    :vent_thickness => Explanation {
      note: "Nobody measured this. It’s where the line arrives if it’s followed back to an area "
        + "of zero.",
      formula: "T₀ = exp(ȳ + k x̄)",
      sum: Sum("exp(#\n+ # × #)", [mean_y, k, mean_x]),
    }
    :halving => Explanation {
      note: "Along this line, the ash is half as thick each time that √area grows by this much.",
      formula: "ln(2) ÷ k",
      sum: Sum("ln(2) ÷ #", [k]),
    }
    :volume => volume_between(
      segment,
      if side == :outer { :break_position } else { first_x(segment) },
      if side == :inner { :break_position } else { last_x(segment) },
    )
  }
}

fn mean(formula: Str, figures: [Figure]) -> Explanation {
  Explanation {
    note: "A least-squares line passes through the mean of its points.",
    formula,
    sum: Sum("({repeated("#", figures.size, "\n+ ")}) ÷ {figures.size}", figures),
  }
}

fn volume_between(segment: Segment, from: Figure, to: Figure) -> Explanation {
  (t0, k) = constants(segment)
  note =
    "This is the ash under the {segment.side.title}, from √area = a to √area = b. {about_units}"
  if segment.line.thinning == 0.0 {
    return Explanation {
      note,
      formula: "T₀ (b² − a²)",
      sum: Sum("#\n× ((#)² − (#)²)\n× 10,000", [t0, to, from]),
    }
  }

  Explanation {
    note,
    formula: "2T₀ ÷ k² × [(1 + ka) exp(−ka)\n− (1 + kb) exp(−kb)]",
    sum: Sum(
      "2 × # ÷ (#)²\n× [(1 + # × #)\n× exp(−# × #)\n− (1 + # × #)\n× exp(−# × #)]\n× 10,000",
      [t0, k, k, from, k, from, k, to, k, to],
    ),
  }
}

pub fn explain_portion(fit: Fit, zone: Zone) -> Explanation {
  match zone {
    :near => near_volume(fit.innermost())
    :distant => distant_volume(fit.outermost())
    :measured => {
      pieces = fit.segments().map(it => Figure.line(it.side, :volume))
      Explanation {
        note: "This is the ash between the innermost and the outermost contour, where the fit "
          + "has contours on both sides.",
        sum: Sum(repeated("#", pieces.size, " + "), pieces),
      }
    }
  }
}

fn near_volume(segment: Segment) -> Explanation {
  ((t0, k), x) = (constants(segment), first_x(segment))
  note = "This follows the {segment.side.title} inward from the innermost contour, at x, to the "
    + "vent. {about_units}"
  if segment.line.thinning == 0.0 {
    return Explanation { note, formula: "T₀ x²", sum: Sum("# × (#)² × 10,000", [t0, x]) }
  }

  Explanation {
    note,
    formula: "2T₀ ÷ k² × [1 − (1 + kx) exp(−kx)]",
    sum: Sum("2 × # ÷ (#)²\n× [1 − (1 + # × #)\n× exp(−# × #)]\n× 10,000", [t0, k, k, x, k, x]),
  }
}

fn distant_volume(segment: Segment) -> Explanation {
  ((t0, k), x) = (constants(segment), last_x(segment))
  Explanation {
    note: "This follows the {segment.side.title} outward from the last contour, at x, without "
      + "end. {about_units}",
    formula: "2T₀ ÷ k² × (1 + kx) exp(−kx)",
    sum: Sum("2 × # ÷ (#)²\n× (1 + # × #)\n× exp(−# × #)\n× 10,000", [t0, k, k, x, k, x]),
  }
}

pub fn explain_break(fit: Fit) -> Explanation? {
  :two(inner, outer, joint) = fit else return none
  ((inner_t0, inner_k), (outer_t0, outer_k)) = (constants(inner), constants(outer))
  search =
    "The page tried every way to share the contours between two lines, and kept the closest fit."

  match joint.placement {
    :at_crossing => Explanation {
      note: "{search} The break is where those lines cross.",
      formula: "ln(inner T₀ ÷ outer T₀)\n÷ (inner k − outer k)",
      sum: Sum("ln(# ÷ #)\n÷ (# − #)", [inner_t0, outer_t0, inner_k, outer_k]),
    }
    :midway => Explanation {
      note: "{search} Those lines don’t cross between their contours, so the break is midway.",
      sum: Sum("(# + #) ÷ 2", [last_x(inner), first_x(outer)]),
    }
    :chosen => Explanation {
      note: "You put the break here. The inner line is used up to it, and the outer line beyond "
        + "it.",
    }
    :nudged => Explanation {
      note: "Where you put the break, one segment would have fewer than two contours. This is "
        + "the nearest place that works.",
    }
  }
}

// A segment's T₀ and k.
fn constants(segment: Segment) -> (Figure, Figure) {
  (:line(segment.side, :vent_thickness), :line(segment.side, :thinning))
}

fn x_of(point: Plotted) -> Figure { :contour(point.id, :root_area) }

fn y_of(point: Plotted) -> Figure { :contour(point.id, :log_thickness) }

fn first_x(segment: Segment) -> Figure { x_of(segment.own.points[0]) }

fn last_x(segment: Segment) -> Figure { x_of(segment.own.points[segment.own.points.size - 1]) }
