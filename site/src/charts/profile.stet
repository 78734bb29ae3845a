// The shapes on the volume chart. A ring's area grows in step with x, so its ash is in proportion
// to x times its thickness, and that's each point's height.
import ../rules/fit { Fit }
import ../rules/geometry { Point, point }
import ../rules/line { Line, cubic_metres_per_cm_km2 }
import ../rules/portions { Zone }
import ../rules/segments { Segments }
import ../rules/weibull { Weibull }
import ./parts { widening_steps }

// A curve's tail can be so long that the contours would shrink to nothing beside it. So it's drawn
// to no more than this many times the outermost contour's √area.
const longest_tail = 25.0

// The top edge of one zone, and the point on it that has about half of its ash on either side.
pub data Shape { key zone: Zone, edge: List<Point>, middle: Point }

// The shapes and `far` are measured across in √area to this `power`.
pub data Profile {
  shapes: List<Shape>,
  far: F64,
  power: F64 = 1.0,
  is_spike_levelled: Bool = false,
  is_tail_cut: Bool = false,
}

// The fit has to have a volume.
pub fn profile_of(fit: Fit) -> Profile {
  match fit {
    :segments(segments) => segments_profile(segments)
    :power_law(law) => {
      has_spike = law.exponent() > 1.0 and law.near.x < core_of(law.from)
      core = if has_spike { some(law.volume_inside(core_of(law.from))) } else { none }

      // A steep law has all but a thousandth of its distant portion well inside its far limit.
      fade = law.exponent() - 2.0
      far = if fade > 0.0 { min(law.far.x, law.to * 1000.0.pow(1.0 / fade)) } else { law.far.x }
      curved_profile(fit, [law.near.x, law.from, law.to, far], core)
    }
    :weibull(curve) if curve.n() < 1.0 => stretched_profile(curve)
    :weibull(curve) => {
      // Under 5% of the distant portion lies beyond this.
      far = (curve.to.pow(curve.n()) + 3.0 / curve.fall()).pow(1.0 / curve.n())
      curved_profile(fit, [curve.from / 1000.0, curve.from, curve.to, far], none)
    }
  }
}

fn segments_profile(segments: Segments) -> Profile {
  // Under 5% of the distant portion lies beyond this.
  far = segments.outermost().to + 5.0 / segments.outermost().line.thinning
  shapes = Zone.all.map(zone => {
    edge = match zone {
      :near => edge_of(segments.innermost().line, 0.0, segments.innermost().from)
      :measured => segments.list().flat_map(it => edge_of(it.line, it.from, it.to))
      :distant => edge_of(segments.outermost().line, segments.outermost().to, far)
    }

    Shape { zone, edge, middle: balance_point(edge, edge.map(it => it.y)) }
  })

  Profile { shapes, far }
}

fn edge_of(line: Line, from: F64, to: F64) -> List<Point> {
  List.filled_by(61, i => {
    x = from + (to - from) * F64(i) / 60.0
    point(x, x * line.thickness_at(x))
  })
}

// When n is under 1, Weibull's spike has no top and its tail is very long. Even a level block for
// the whole near portion would dwarf the other two. So this goes across by u = x^n, which widens
// the rings near the vent. The ash for each step of u is then the curve's own straight line, ÷ n.
fn stretched_profile(curve: Weibull) -> Profile {
  n = curve.n()
  (first, last) = (curve.from.pow(n), curve.to.pow(n))

  // This has 95% of the distant portion, unless the contours would then be in the first quarter.
  far = min(last + 3.0 / curve.fall(), 4.0 * last)
  shapes = Zone.all.map(zone => {
    (from, to) = match zone {
      :near => (0.0, first)
      :measured => (first, last)
      :distant => (last, far)
    }

    edge = List.filled_by(121, i => {
      u = from + (to - from) * F64(i) / 120.0
      point(u, curve.trend.line.thickness_at(u) / n)
    })

    Shape { zone, edge, middle: balance_point(edge, edge.map(it => it.y)) }
  })

  Profile { shapes, far, power: n, is_tail_cut: true }
}

// A power law's spike at the vent would leave no height for anything else. So the ash inside this
// √area is then drawn as a level block of the same volume.
fn core_of(innermost: F64) -> F64 { innermost / 4.0 }

// `ends` are where the curve starts, the innermost and outermost contours, and where it stops.
// `core` is the cubic metres in the block that stands for its spike, if it has one.
fn curved_profile(fit: Fit, ends: [F64; 4], core: F64?) -> Profile {
  [start, first, last, stop] = ends
  far = min(stop, longest_tail * last)
  shapes = Zone.all.map(zone => {
    edge = match zone {
      :near if core is some(cubic_metres) =>
        block(core_of(first), cubic_metres) + curved_edge(fit, core_of(first), first)
      :near => [point(0.0, 0.0)] + curved_edge(fit, start, first)
      :measured => curved_edge(fit, first, last)
      :distant => curved_edge(fit, last, far)
    }

    ash = List.filled_by(edge.size, i => edge[i].y * (edge[i].x - edge[max(i - 1, 0)].x))
    Shape { zone, edge, middle: balance_point(edge, ash) }
  })

  Profile { shapes, far, is_spike_levelled: core is not none, is_tail_cut: far < stop }
}

fn curved_edge(fit: Fit, from: F64, to: F64) -> List<Point> {
  widening_steps(from, to).map(x => point(x, x * fit.y_at(x).exp()))
}

fn block(width: F64, cubic_metres: F64) -> List<Point> {
  height = cubic_metres / (2.0 * cubic_metres_per_cm_km2 * width)
  List.filled_by(11, i => point(width * F64(i) / 10.0, height))
}

// `ash` is how much each point stands for.
fn balance_point(points: [Point], ash: [F64]) -> Point {
  var remaining = ash.sum() / 2.0
  for i, candidate in points {
    remaining -= ash[i]
    if remaining <= 0.0 { return candidate }
  }

  points[points.size - 1]
}
