import ./line { Line, Plotted }
import ./study { FitKind, Study }

// A study of pasted contours, each a thickness and an area. Their ids count from 1.
pub fn study_of(rows: [(F64, F64)], fit_kind: FitKind = :two_segments) -> Study {
  var study = Study { fit_kind }
  for (thickness, area) in rows { study.add(thickness, :pasted(area)) }
  study
}

// The thickness halves every 2 km of √area as far as 8 km, where it's 8 cm, and then every 10 km.
pub const bent: List<(F64, F64)> = [
  (64.0, 4.0), (32.0, 16.0), (16.0, 36.0), (4.0, 324.0), (2.0, 784.0), (1.0, 1444.0),
]

// The last two are so close together that a line through them alone is very steep.
pub const steep_ended: List<(F64, F64)> = [
  (50.0, 25.0), (20.0, 100.0), (10.0, 225.0), (5.0, 625.0), (2.0, 2025.0), (1.0, 2100.0),
]

// Adds up thin rings of ash, without the formula.
pub fn by_rings(line: Line, from: F64, to: F64) -> F64 {
  width = (to - from) / 4000.0
  var total = 0.0
  for ring in 0..4000 {
    inside = from + width * F64(ring)
    square_metres = ((inside + width).powi(2) - inside.powi(2)) * 1e6
    total += square_metres * line.thickness_at(inside + width / 2.0) / 100.0
  }

  total
}

// The thickness is 400 cm ÷ x².
pub const inverse_square: List<(F64, F64)> = [
  (100.0, 4.0), (25.0, 16.0), (4.0, 100.0), (1.0, 400.0),
]

// Rows that are in order of area, as the fits are given them.
pub fn points_of(rows: [(F64, F64)]) -> List<Plotted> {
  List.filled_by(rows.size, i => Plotted { id: i + 1, x: rows[i].1.sqrt(), y: rows[i].0.ln() })
}

// Adds up a curve's ash by Simpson's rule, over rings that widen as they go outward.
pub fn by_widening_rings(from: F64, to: F64, thickness_at: fn(F64) -> F64) -> F64 {
  step = (to / from).ln() / 4000.0
  var total = 0.0
  for ring in 0..=4000 {
    x = from * (step * F64(ring)).exp()
    weight = if ring is 0 | 4000 { 1.0 } else if ring % 2 == 1 { 4.0 } else { 2.0 }
    total += weight * 2.0 * x * x * 1e6 * thickness_at(x) / 100.0
  }

  total * step / 3.0
}

// Phoned in, with its slip mended.
pub const mended: List<(F64, F64)> = [
  (30.0, 14.0), (15.0, 38.0), (8.0, 72.0), (3.0, 210.0), (1.5, 430.0), (0.7, 740.0),
]
