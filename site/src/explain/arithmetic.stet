// The sum behind each number. A sum is written in terms of other numbers, which are its sources, so
// what the page highlights can't differ from what the arithmetic uses.
import ../rules/caution { Bound, Ring, ring_within, rings }
import ../rules/doubts
import ../rules/fit { Fit }
import ../rules/geometry
import ../rules/line { Plotted }
import ../rules/portions { Zone }
import ../rules/printing { precise }
import ../rules/study { Contour }
import ../rules/working { Working }
import ./curve_arithmetic { u_of, z_of }
import ./curve_volumes
import ./figures { ContourFact, Figure, value_of }
import ./line_arithmetic { x_of, y_of }
import ./sum { Explanation, Sum, repeated }

// This is none if the working has no such number.
pub fn explain(working: Working, figure: Figure) -> Explanation? {
  _ = try value_of(working, figure)
  match figure {
    :depth(_) => Explanation {
      note: "This was measured in the field. Readings guide the contours, and only the contours "
        + "go into the sums.",
    }
    :contour(id, fact) => explain_contour(try working.study.contour(id), fact)
    :strays(id) => Explanation {
      note: "This counts the readings that are too thin to be inside the line, or too deep to be "
        + "outside it.",
      counted: (try doubts.strays(working.study, try working.study.contour(id))).map(
        index => Figure.depth(index)
      ),
    }
    :line(side, fact) => try line_arithmetic.explain_line(try working.segments(), side, fact)
    :vent_position => Explanation { note: "A contour at the vent itself would have no area." }
    :break_position => try line_arithmetic.explain_break(try working.segments())
    :break_height => try line_arithmetic.explain_break_height(try working.segments())
    :straightened(id, axis) => curve_arithmetic.explain_straightened(try working.fit, id, axis)
    :curve(fact) => try curve_arithmetic.explain_curve(try working.fit, fact)
    :limit(end) => {
      some(:power_law(law)) = working.fit else return none
      curve_arithmetic.explain_limit(law, end)
    }
    :misses(_) => curve_arithmetic.explain_misses(working.points)
    :miss(id) => explain_miss(try working.fit, try working.points.first_where(it => it.id == id))
    :typical_miss => Explanation {
      note: "This is how far the fit usually is from a contour, in ln(thickness). A miss of 0.1 is "
        + "about 10% of the thickness. It says nothing of the ash that nobody measured.",
      formula: "√(Σ miss² ÷ contours)",
      sum: Sum(
        "√([{repeated("(#)²", working.points.size, "\n+ ")}]\n÷ {working.points.size})",
        working.points.map(it => Figure.miss(it.id)),
      ),
    }
    :portion(zone) => match try working.fit {
      :segments(segments) => line_arithmetic.explain_portion(segments, zone)
      :power_law(law) => curve_volumes.explain_power_law_portion(law, zone)
      :weibull(curve) => curve_volumes.explain_weibull_portion(curve, zone)
    }
    :share(zone) => Explanation {
      note: "The three shares are rounded together, so that they make exactly 100%.",
      sum: Sum("# ÷ # × 100", [:portion(zone), :total]),
    }
    :extrapolated => Explanation {
      note: "No contour limits the ash near the vent, or beyond the last contour. Those portions "
        + "come from extending the fit, and are hatched wherever they appear.",
      formula: "near + distant",
      sum: Sum("# + #", [:share(:near), :share(:distant)]),
    }
    :total => Explanation {
      note: "This is the bulk volume of the deposit, with the air between its grains.",
      formula: "near + measured + distant",
      sum: Sum("#\n+ #\n+ #", Zone.all.map(zone => Figure.portion(zone))),
    }
    :density => Explanation {
      note: "This is yours to give. Weigh a known volume of the dry deposit.",
    }
    :change(from) => {
      current = (try from).with_commas()
      Explanation {
        note: "This compares that working’s total with the one in the headline.",
        formula: "(this − current) ÷ current × 100",
        sum: Sum("(# − {current})\n÷ {current} × 100", [:total]),
      }
    }
    :mass => Explanation {
      note: "One density is used for the whole deposit. A tonne is 1,000 kg.",
      formula: "volume × density",
      sum: Sum("# × #", [:total, :density]),
    }
    :rock_density => Explanation {
      note: "This is yours to give. It’s the density of the solid rock that the ash was made from.",
    }
    :dense_portion(zone) => Explanation {
      note: "This is the portion with its air taken out. The three are rounded together, so that "
        + "they add up to their total.",
      formula: "volume × ash density ÷ rock density",
      sum: Sum("# × #\n÷ #", [:portion(zone), :density, :rock_density]),
    }
    :dense_total => Explanation {
      note: "This is the volume of solid rock that weighs as much as the ash, to the nearest m³.",
      formula: "mass ÷ rock density",
      sum: Sum("#\n÷ #", [:mass, :rock_density]),
    }
    :ring(id) => Explanation {
      note: "This is the ground inside one contour and outside the next smaller one that’s kept.",
      formula: "outer area − inner area",
      sum: Sum("# − #", [
        :contour(id, :area),
        :contour((try ring_within(working.study, id)).inner.id, :area),
      ]),
    }
    :bound(bound) => explain_bound(rings(working.study), bound)
  }
}

fn explain_miss(fit: Fit, point: Plotted) -> Explanation {
  figures: List<Figure> = if fit is :segments(segments) {
    [y_of(point)] + line_arithmetic.thickness_at(segments.segment_at(point.x), x_of(point))
  } else {
    [z_of(fit, point), :curve(:mean_z), :curve(:fall), u_of(point), :curve(:mean_u)]
  }

  Explanation {
    note: "This is how far the contour’s log thickness is above the fit’s, or below it if negative.",
    formula: match fit {
      :segments(:one(_)) => "y − [ȳ − k (x − x̄)]"
      :segments(:two(_, _, _)) => "y − [break’s y − k (x − break’s x)]"
      :power_law(_) => "y − [ȳ − m (u − ū)]"
      :weibull(_) => "z − [z̄ − k (u − ū)]"
    },
    sum: Sum("# − [#\n− # × (# − #)]", figures),
  }
}

fn explain_bound(between: [Ring], bound: Bound) -> Explanation {
  side = if bound == :most { "inner" } else { "outer" }
  Explanation {
    note: "This takes each ring between two neighbouring contours to be as deep as its {side} one, "
      + "and doesn’t use the fit. {line_arithmetic.about_units}",
    formula: "Σ ({side} thickness × ring’s area)",
    sum: Sum("({repeated("# × #", between.size, "\n+ ")})\n× 10,000", between.flat_map(it => [
      Figure.contour(it.contour_for(bound).id, :thickness),
      Figure.ring(it.outer.id),
    ])),
  }
}

fn explain_contour(contour: Contour, fact: ContourFact) -> Explanation {
  match fact {
    :thickness => Explanation {
      note: "This was given to the contour. The ash inside the line is taken to be at least this "
        + "deep.",
    }
    :area if contour.outline() is some(outline) => Explanation {
      note: "The line on the map has {outline.boundary.size} short edges. The shoelace formula "
        + "finds its area from how far east (e) and north (n) each edge’s ends are.",
      formula: "|Σ (e₁n₂ − e₂n₁)| ÷ 2",
      sum: Sum("{precise(geometry.shoelace(outline.boundary))} ÷ 2", []),
    }
    :area => Explanation {
      note: "This area was pasted or typed, so the map shows it only as a circle of that size.",
    }
    :root_area => Explanation {
      note: "The root of an area is a kind of distance from the vent, which doesn’t depend on "
        + "how the wind stretched the contour.",
      formula: "x = √area",
      sum: Sum("√(#)", [:contour(contour.id, :area)]),
    }
    :log_thickness => Explanation {
      note: "Ash tends to thin by the same fraction with each kilometre, so its logarithm falls "
        + "along a straight line.",
      formula: "y = ln(thickness)",
      sum: Sum("ln(#)", [:contour(contour.id, :thickness)]),
    }
  }
}

// The numbers that appear in this one's own sum, and any that it counts.
pub fn sources(working: Working, figure: Figure) -> List<Figure> {
  explanation = explain(working, figure) else return []
  (explanation.sum?.figures() else []) + explanation.counted
}

// The ids of the contours that a number rests on, however many sums lie between.
pub fn contours_behind(working: Working, figure: Figure) -> Set<Int> {
  var ids = Set<Int>(), seen = Set<Figure>(), waiting: List<Figure> = [figure]
  while waiting.pop() is some(next) {
    if seen.has(next) { continue }
    seen.add(next)
    if next is :contour(id, _) | :strays(id) { ids.add(id) }
    waiting.append(sources(working, next))
  }

  ids
}
