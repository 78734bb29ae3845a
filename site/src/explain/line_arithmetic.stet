// The sums behind the fitted lines, and behind the volumes under them.
import ../rules/line { Plotted }
import ../rules/portions { Zone }
import ../rules/segments { Segment, Segments, Side }
import ./figures { Figure, LineFact }
import ./sum { Explanation, Sum, repeated }

pub const about_units = "A centimetre of ash over a square kilometre is 10,000 m³."

// The usual formulas don't suit a calculator everywhere. If ln(thickness) changes by less than
// `gentle` along a stretch, they subtract two numbers that are nearly equal. If it changes by more
// than `steep` from the vent, they multiply a vast number by a tiny one.
pub const gentle = 0.005
pub const steep = 20.0

const thickness_pattern = "exp(# − #\n× (# − #))"

pub fn explain_line(segments: Segments, side: Side, fact: LineFact) -> Explanation? {
  segment = try segments.segment(side)
  points = segment.own.points
  (mean_x, mean_y, k) =
    (Figure.line(side, :mean_x), Figure.line(side, :mean_y), Figure.line(side, :thinning))
  (sum_xx, sum_xy) = (Figure.line(side, :sum_xx), Figure.line(side, :sum_xy))

  match fact {
    :mean_x => mean("x̄ = Σx ÷ n", points.map(x_of))
    :mean_y => mean("ȳ = Σy ÷ n", points.map(y_of))
    :sum_xx => Explanation {
      note: "This is how widely the contours are spread across the plot.",
      formula: "Σ (x − x̄)²",
      sum: Sum(
        repeated("(# − #)²", points.size, "\n+ "),
        points.flat_map(it => [x_of(it), mean_x]),
      ),
    }
    :sum_xy => Explanation {
      note: "This is negative when the larger contours are the thinner ones.",
      formula: "Σ (x − x̄)(y − ȳ)",
      sum: Sum(
        repeated("(# − #)\n× (# − #)", points.size, "\n+ "),
        points.flat_map(it => [x_of(it), mean_x, y_of(it), mean_y]),
      ),
    }
    :thinning if side != :only => Explanation {
      note: "This is the downward slope of the closest line to this segment’s contours that passes "
        + "through the break, at √area = b and log thickness = c. The ash thins with distance only "
        + "if it’s above zero.",
      formula: "k = −[Σ(x − x̄)(y − ȳ)\n+ n(x̄ − b)(ȳ − c)]\n÷ [Σ(x − x̄)² + n(x̄ − b)²]",
      sum: Sum("−[ #\n+ {points.size} × (# − #)\n× (# − #)]\n÷ [ #\n+ {points.size} × (# − #)²]", [
        sum_xy,
        mean_x,
        :break_position,
        mean_y,
        :break_height,
        sum_xx,
        mean_x,
        :break_position,
      ]),
    }
    :thinning | :own_thinning => Explanation {
      note: "This is the downward slope of the least-squares line. The ash thins with distance "
        + "only if it’s above zero.",
      formula: "k = −Σ(x − x̄)(y − ȳ) ÷ Σ(x − x̄)²",
      sum: Sum("−# ÷ #", [sum_xy, sum_xx]),
    }
    :own_height => Explanation {
      note: "Fitted by themselves, this segment’s contours give a line that has this height at the "
        + "break, where √area = b.",
      formula: "h = ȳ − k (b − x̄)",
      sum: Sum("# − #\n× (# − #)", [mean_y, :line(side, :own_thinning), :break_position, mean_x]),
    }
    :weight => Explanation {
      note: "This is how firmly this segment’s contours fix the thickness at the break, where "
        + "√area = b. It’s small if they’re few, bunched together or far from it.",
      formula: "w = 1 ÷ [1 ÷ n + (b − x̄)² ÷ Σ(x − x̄)²]",
      sum: Sum("1 ÷ [1 ÷ {points.size}\n+ (# − #)²\n÷ #]", [:break_position, mean_x, sum_xx]),
    }
    :vent_thickness => Explanation {
      note: "Nobody measured this. It’s where the line arrives if it’s followed back to an area "
        + "of zero.",
      formula: if side == :only {
        "T₀ = exp(ȳ + k x̄)"
      } else {
        "T₀ = exp(break’s y + k × break’s x)"
      },
      sum: Sum(
        "exp(#\n+ # × #)",
        if side == :only { [mean_y, k, mean_x] } else { [:break_height, k, :break_position] },
      ),
    }
    :halving => Explanation {
      note: "Along this line, the ash is half as thick each time that √area grows by this much.",
      formula: "ln(2) ÷ k",
      sum: Sum("ln(2) ÷ #", [k]),
    }
    :volume => volume_between(
      segment,
      if side == :outer { :break_position } else { first_x(segment) },
      if side == :inner { :break_position } else { last_x(segment) },
    )
  }
}

pub fn mean(formula: Str, figures: [Figure]) -> Explanation {
  Explanation {
    note: "A least-squares line passes through the mean of its points.",
    formula,
    sum: Sum("({repeated("#", figures.size, "\n+ ")}) ÷ {figures.size}", figures),
  }
}

fn volume_between(segment: Segment, from: Figure, to: Figure) -> Explanation {
  (t0, k) = constants(segment)
  note =
    "This is the ash under the {segment.side.title}, from √area = a to √area = b. {about_units}"
  if segment.line.thinning == 0.0 {
    return Explanation {
      note,
      formula: "T₀ (b² − a²)",
      sum: Sum("#\n× ((#)² − (#)²)\n× 10,000", [t0, to, from]),
    }
  }

  rate = segment.line.thinning.abs()
  if rate * (segment.to - segment.from) < gentle { return gentle_volume(segment, from, to, note) }
  if rate * segment.to > steep { return steep_volume(segment, from, to, note) }

  Explanation {
    note,
    formula: "2T₀ ÷ k² × [(1 + ka) exp(−ka)\n− (1 + kb) exp(−kb)]",
    sum: Sum(
      "2 × # ÷ (#)²\n× [(1 + # × #)\n× exp(−# × #)\n− (1 + # × #)\n× exp(−# × #)]\n× 10,000",
      [t0, k, k, from, k, from, k, to, k, to],
    ),
  }
}

fn gentle_volume(segment: Segment, from: Figure, to: Figure, note: Str) -> Explanation {
  Explanation {
    note: "{note} The thickness T changes so little from a to b that it falls or rises evenly, to "
      + "five figures.",
    formula: "(b − a) ÷ 3\n× [(2a + b) T(a) + (a + 2b) T(b)]",
    sum: Sum(
      "(# − #) ÷ 3\n× [(2 × # + #)\n× {thickness_pattern}\n+ (# + 2 × #)\n× {thickness_pattern}]"
        + "\n× 10,000",
      [to, from, from, to] + thickness_at(segment, from) + [from, to] + thickness_at(segment, to),
    ),
  }
}

fn steep_volume(segment: Segment, from: Figure, to: Figure, note: Str) -> Explanation {
  (_, k) = constants(segment)
  Explanation {
    note: "{note} T(a) and T(b) are the line’s thickness at the two ends.",
    formula: "2 ÷ k² × [(1 + ka) T(a) − (1 + kb) T(b)]",
    sum: Sum(
      "2 ÷ (#)²\n× [(1 + # × #)\n× {thickness_pattern}\n− (1 + # × #)\n× {thickness_pattern}]"
        + "\n× 10,000",
      [k, k, from] + thickness_at(segment, from) + [k, to] + thickness_at(segment, to),
    ),
  }
}

// The numbers for `thickness_pattern`, which follows the line to x from a spot among its contours.
pub fn thickness_at(segment: Segment, x: Figure) -> List<Figure> {
  (_, k) = constants(segment)
  if segment.side != :only { return [:break_height, k, x, :break_position] }
  [:line(:only, :mean_y), k, x, :line(:only, :mean_x)]
}

pub fn explain_portion(segments: Segments, zone: Zone) -> Explanation {
  match zone {
    :near => near_volume(segments.innermost())
    :distant => distant_volume(segments.outermost())
    :measured if segments is :one(only) => volume_between(only, first_x(only), last_x(only))
    :measured => Explanation {
      note: "This is the ash between the innermost and the outermost contour, where the fit "
        + "has contours on both sides.",
      sum: Sum("# + #", [:line(:inner, :volume), :line(:outer, :volume)]),
    }
  }
}

fn near_volume(segment: Segment) -> Explanation {
  ((t0, k), x) = (constants(segment), first_x(segment))
  note = "This follows the {segment.side.title} inward from the innermost contour, at x, to the "
    + "vent. {about_units}"
  if segment.line.thinning == 0.0 {
    return Explanation { note, formula: "T₀ x²", sum: Sum("# × (#)² × 10,000", [t0, x]) }
  }

  change = segment.line.thinning.abs() * segment.from
  with_ends = "{note} Here a is 0, and b is x."
  if change < gentle { return gentle_volume(segment, :vent_position, x, with_ends) }
  if change > steep { return steep_volume(segment, :vent_position, x, with_ends) }

  Explanation {
    note,
    formula: "2T₀ ÷ k² × [1 − (1 + kx) exp(−kx)]",
    sum: Sum("2 × # ÷ (#)²\n× [1 − (1 + # × #)\n× exp(−# × #)]\n× 10,000", [t0, k, k, x, k, x]),
  }
}

fn distant_volume(segment: Segment) -> Explanation {
  ((t0, k), x) = (constants(segment), last_x(segment))
  note = "This follows the {segment.side.title} outward from the last contour, at x, without "
    + "end. {about_units}"
  if segment.line.thinning * segment.to > steep {
    return Explanation {
      note: "{note} T(x) is the line’s thickness there.",
      formula: "2 ÷ k² × (1 + kx) T(x)",
      sum: Sum(
        "2 ÷ (#)²\n× (1 + # × #)\n× {thickness_pattern}\n× 10,000",
        [k, k, x] + thickness_at(segment, x),
      ),
    }
  }

  Explanation {
    note,
    formula: "2T₀ ÷ k² × (1 + kx) exp(−kx)",
    sum: Sum("2 × # ÷ (#)²\n× (1 + # × #)\n× exp(−# × #)\n× 10,000", [t0, k, k, x, k, x]),
  }
}

pub fn explain_break(segments: Segments) -> Explanation? {
  :two(inner, outer, joint) = segments else return none
  search = "Of all the places where two lines could meet, this one misses the contours least."

  match joint.placement {
    :at_crossing => {
      facts: List<LineFact> = [:mean_y, :own_thinning, :mean_x]
      Explanation {
        note: "{search} It’s where the lines of the two sides’ contours cross, each fitted alone.",
        formula: "[inner (ȳ + k x̄) − outer (ȳ + k x̄)]\n÷ (inner k − outer k)",
        sum: Sum(
          "[ #\n+ # × #\n− #\n− # × # ]\n÷ (# − #)",
          facts.map(fact => Figure.line(:inner, fact))
            + facts.map(fact => Figure.line(:outer, fact))
            + [:line(:inner, :own_thinning), :line(:outer, :own_thinning)],
        ),
      }
    }
    :on_contour => Explanation {
      note: "{search} They lie at these √areas, and the break is on one of them.",
      counted: (inner.own.points.filter(it => it.x < joint.x) + outer.own.points).map(x_of),
      formula: "√area",
      sum: Sum("√(#)", [:contour(outer.own.points[0].id, :area)]),
    }
    :chosen => Explanation {
      note: "You put the break here. The inner line is used up to it, and the outer line beyond "
        + "it.",
    }
    :nudged => Explanation {
      note: "Where you put the break, one segment would have fewer than two contours. This is "
        + "the nearest place that works.",
    }
  }
}

pub fn explain_break_height(segments: Segments) -> Explanation? {
  :two(_, outer, joint) = segments else return none
  (inner_w, outer_w) = (Figure.line(:inner, :weight), Figure.line(:outer, :weight))
  weighted: List<Figure> = [
    inner_w,
    :line(:inner, :own_height),
    outer_w,
    :line(:outer, :own_height),
  ]
  note = "By themselves, each side’s contours reach their own height h at the break. The closest "
    + "two lines that meet there do so at the weighted mean of those heights."
  shared = outer.own.points.filter(it => it.x == joint.x).map(y_of)
  if shared.is_empty() {
    return Explanation {
      note,
      formula: "Σwh ÷ Σw",
      sum: Sum("(# × #\n+ # × #)\n÷ (# + #)", weighted + [inner_w, outer_w]),
    }
  }

  Explanation {
    note: "{note} A contour on the break is on both sides, so it’s taken off once.",
    formula: "(Σwh − Σy on the break)\n÷ (Σw − contours on the break)",
    sum: Sum(
      "(# × #\n+ # × #{"\n− #".repeat(shared.size)})\n÷ (# + # − {shared.size})",
      weighted + shared + [inner_w, outer_w],
    ),
  }
}

// A segment's T₀ and k.
fn constants(segment: Segment) -> (Figure, Figure) {
  (:line(segment.side, :vent_thickness), :line(segment.side, :thinning))
}

pub fn x_of(point: Plotted) -> Figure { :contour(point.id, :root_area) }

pub fn y_of(point: Plotted) -> Figure { :contour(point.id, :log_thickness) }

fn first_x(segment: Segment) -> Figure { x_of(segment.own.points[0]) }

fn last_x(segment: Segment) -> Figure { x_of(segment.own.points[segment.own.points.size - 1]) }
