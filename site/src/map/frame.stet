// Which stretch of ground the map shows, and where a place falls on it.
import math
import ../rules/geometry { Point, point, vent }
import ../rules/study { Contour, Study }

// The map's size in its own units.
pub const width = 840.0
pub const height = 525.0

// Both directions have the same scale, so areas on the map are true to each other.
pub data Frame { centre: Point, units_per_km: F64 }

pub fn Frame.between(south_west: Point, north_east: Point) -> Frame {
  size = north_east - south_west
  Frame {
    centre: south_west.mix(north_east, 0.5),
    units_per_km: min(width / size.x, height / size.y),
  }
}

// Has room round the vent, the readings and the pasted contours. A drawn contour widens it only if
// it wouldn't otherwise fit, so the ground never shifts under a line that's being drawn.
pub fn Frame.around(study: Study) -> Frame {
  pasted = study.contours.filter(it => it.extent is :pasted(_))
  given = study.readings.map(it => it.place) + pasted.flat_map(boundary_of)
  roomy = with_room_round(given)

  handles = study.contours.flat_map(it => it.outline()?.handles else [])
  if handles.all(it => roomy.shows(it)) { roomy } else { with_room_round(given + handles) }
}

fn Frame.shows(self, place: Point) -> Bool {
  spot = @spot(place)
  0.0 <= spot.x <= width and 0.0 <= spot.y <= height
}

fn with_room_round(places: [Point]) -> Frame {
  var low = vent, high = vent
  for place in places { (low, high) = (low.min(place), high.max(place)) }
  room = if low == high { 25.0 } else { 0.12 * (high - low).max_abs_component() }
  Frame.between(low - point(room, room), high + point(room, room))
}

pub fn Frame.spot(self, place: Point) -> Point {
  offset = (place - @centre).scale(@units_per_km)
  point(width / 2.0 + offset.x, height / 2.0 - offset.y).map(it => it.round_to(2))
}

pub fn Frame.place_at(self, x: F64, y: F64) -> Point {
  @centre + point(x - width / 2.0, height / 2.0 - y).scale(1.0 / @units_per_km)
}

// Keeps a pointer that has left the map just inside its edge, and rounds to the metre.
pub fn Frame.nearest_place(self, x: F64, y: F64) -> Point {
  @place_at(x.clamp(4.0, width - 4.0), y.clamp(4.0, height - 4.0)).map(km => km.round_to(3))
}

// The same for a stroke, which is followed to within a twentieth of a screen pixel. `pixel` is the
// size of one, in the map's units.
pub fn Frame.traced_place(self, x: F64, y: F64, pixel: F64) -> Point {
  grain = pixel / 20.0
  decimals = (@units_per_km / grain).log10().ceil().to_int_clamped(3, 15)
  @place_at(x.clamp(grain, width - grain), y.clamp(grain, height - grain))
    .map(km => km.round_to(decimals))
}

// An SVG path through these places.
pub fn Frame.path(self, places: [Point]) -> Text {
  "M" + places.map(place => @spot(place)).map(spot => "{spot.x} {spot.y}").join("L")
}

pub fn Frame.closed_path(self, places: [Point]) -> Text { "{@path(places)}Z" }

// A pasted contour has no shape, so it's shown as a circle of its area round the vent.
pub fn boundary_of(contour: Contour) -> List<Point> {
  if contour.extent is :drawn(outline) { return outline.boundary }
  radius = (contour.area() / math.pi).sqrt()
  List.filled_by(120, i => geometry.polar(radius, (3.0 * F64(i)).to_radians()))
}
