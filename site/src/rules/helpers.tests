import ./line { Line }
import ./study { Method, Study }

// A study of pasted contours, each a thickness and an area. Their ids count from 1.
pub fn study_of(rows: [(F64, F64)], method: Method = :two_segments) -> Study {
  var study = Study { method }
  for (thickness, area) in rows { study.add(thickness, :pasted(area)) }
  study
}

// The thickness halves every 2 km of √area as far as 8 km, where it's 8 cm, and then every 10 km.
pub const bent: List<(F64, F64)> = [
  (64.0, 4.0), (32.0, 16.0), (16.0, 36.0), (4.0, 324.0), (2.0, 784.0), (1.0, 1444.0),
]

// The last two are so close together that a line through them alone is very steep.
pub const steep_ended: List<(F64, F64)> = [
  (50.0, 25.0), (20.0, 100.0), (10.0, 225.0), (5.0, 625.0), (2.0, 2025.0), (1.0, 2100.0),
]

// Adds up thin rings of ash, without the formula.
pub fn by_rings(line: Line, from: F64, to: F64) -> F64 {
  width = (to - from) / 4000.0
  var total = 0.0
  for ring in 0..4000 {
    inside = from + width * F64(ring)
    square_metres = ((inside + width).powi(2) - inside.powi(2)) * 1e6
    total += square_metres * line.thickness_at(inside + width / 2.0) / 100.0
  }

  total
}
