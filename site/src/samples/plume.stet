// Invents an ash fall, with readings and contours that agree about as well as real ones do.
import math
import random
import ../rules/geometry { Point }
import ../rules/outline { Outline }
import ../rules/study { Reading, Study }
import ./orrel

pub data Plume {
  // The way that the wind blew, in degrees north of east.
  bearing: F64,
  // The contours are roughly ellipses of this eccentricity, with the vent at one focus.
  stretch: F64,
  // Each contour's thickness in cm and its √area in km, from the innermost outward.
  profile: List<(F64, F64)>,
}

pub fn Plume.study(self) -> Study {
  var study = Study { readings: @readings() }
  for (thickness, size) in @profile { study.add(thickness, :drawn(@outline(size))) }
  study
}

pub fn Plume.readings(self) -> List<Reading> {
  var rng = random.new(3), readings = List<Reading>()
  for i, place in orrel.sites {
    depth = @depth_at(place) * (0.04 * rng.normal()).exp()
    ruled = depth.round_to(if depth < 10.0 { 1 } else { 0 })
    readings.push(Reading { site: "Site {i + 1}", place, depth: ruled })
  }

  readings
}

// The contour whose √area is about `size`.
pub fn Plume.outline(self, size: F64) -> Outline {
  handles = List.filled_by(12, i => {
    // Even steps round the ellipse's centre space the handles better than even steps round the
    // vent.
    turn = (30.0 * F64(i)).to_radians()
    angle = (@slenderness() * turn.sin()).atan2(turn.cos() + @stretch) + @bearing.to_radians()
    geometry.to_ten_metres(geometry.polar(size * @reach(angle), angle))
  })

  Outline.through(handles) catch _ { panic("a sample's contour can't be drawn") }
}

fn Plume.slenderness(self) -> F64 { (1.0 - @stretch.powi(2)).sqrt() }

// How far from the vent a contour of about 1 km² lies, in this direction.
fn Plume.reach(self, angle: F64) -> F64 {
  off_axis = angle - @bearing.to_radians()
  half_length = 1.0 / (math.pi * @slenderness()).sqrt()
  lobes = 1.0 + 0.06 * (3.0 * off_axis).sin() + 0.03 * (5.0 * off_axis + 1.0).sin()
  lobes * half_length * @slenderness().powi(2) / (1.0 - @stretch * off_axis.cos())
}

fn Plume.depth_at(self, place: Point) -> F64 {
  size = place.length() / @reach(place.y.atan2(place.x))
  next = @profile.partition_point(it => it.1 < size).clamp(1, @profile.size - 1)
  ((thick, inside), (thin, outside)) = (@profile[next - 1], @profile[next])
  thick * (thin / thick).pow((size - inside) / (outside - inside))
}
