// What the notes on the plot say about each fit, and where along it they belong.
import ../explain/figures { CurveFact, Figure }
import ../explain/phrase { Term }
import ../rules/fit { Fit }
import ../rules/line { Line }
import ../rules/power_law { PowerLaw }
import ../rules/segments { Segment, Segments, Side }
import ../rules/weibull { Weibull }

pub data Note {
  title: Text,
  terms: List<Term<Figure>>,
  // It belongs above the fit at this √area.
  x: F64,
  // It has the colour of this side's line, or else that of whatever is extrapolated.
  side: Side? = none,
  // A segment's note keeps to that segment's own line, even past the break.
  line: Line? = none,
}

// `edge` is the greatest √area on the plot.
pub fn notes_on(fit: Fit, edge: F64) -> List<Note> {
  match fit {
    :segments(segments) => [vent_note(segments)] + segments.list().map(it => segment_note(it))
    :power_law(law) => power_law_notes(law, edge)
    :weibull(curve) => [weibull_note(curve)]
  }
}

fn vent_note(segments: Segments) -> Note {
  inner = segments.innermost()
  Note {
    title: "At the vent",
    terms: [:words("the line reaches "), :number(:line(inner.side, :vent_thickness))],
    x: 0.0,
    line: inner.line,
  }
}

fn segment_note(segment: Segment) -> Note {
  Note {
    title: "The {segment.side.title}",
    terms: if segment.line.thinning > 0.0 {
      [:words("halves every "), :number(:line(segment.side, :halving))]
    } else {
      [:words("doesn’t thin with distance")]
    },
    x: part_way(segment.from, segment.to),
    side: segment.side,
    line: segment.line,
  }
}

fn power_law_notes(law: PowerLaw, edge: F64) -> List<Note> {
  [
    Note {
      title: "The near limit",
      terms: [:words("levels the ash inside "), :number(:limit(:near))],
      x: law.near.x,
    },
    Note {
      title: if law.far.x > edge { "The far limit, off the plot →" } else { "The far limit" },
      terms: [:words("ends the ash at "), :number(:limit(:far))],
      x: min(law.far.x, edge),
    },
    Note {
      title: "The power law",
      terms: named("C = ", :coefficient) + named(", m = ", :fall),
      x: part_way(law.from, law.to),
      side: :only,
    },
  ]
}

fn weibull_note(curve: Weibull) -> Note {
  sizes: List<Term<Figure>> = if curve.fall() > 0.0 {
    named(", λ = ", :lambda) + named(", θ = ", :theta)
  } else {
    [:words(", and never runs out")]
  }

  Note {
    title: "The Weibull curve",
    terms: named("n = ", :shape) + sizes,
    x: part_way(curve.from, curve.to),
    side: :only,
  }
}

fn named(name: Str, fact: CurveFact) -> List<Term<Figure>> { [:words(name), :number(:curve(fact))] }

// A note runs to the right of its spot, so it starts a little short of the middle of its stretch.
fn part_way(from: F64, to: F64) -> F64 { 0.6 * from + 0.4 * to }
