// Points and polygons on the map.
import vectors { Vec2 }

// Kilometres east and north of the vent.
pub type Point = Vec2<F64>

pub const vent = point(0.0, 0.0)

pub fn point(x: F64, y: F64) -> Point { Vec2 { x, y } }

// The angle is in radians, anticlockwise from east.
pub fn polar(radius: F64, angle: F64) -> Point { point(radius * angle.cos(), radius * angle.sin()) }

pub fn to_ten_metres(place: Point) -> Point { place.map(km => km.round_to(2)) }

pub fn distance(a: Point, b: Point) -> F64 { (a - b).length() }

pub fn distance_to_edge(place: Point, from: Point, to: Point) -> F64 {
  along = (place - from).dot(to - from)
  if along <= 0.0 { return distance(place, from) }
  distance(place, from.mix(to, min(along / (to - from).length_squared(), 1.0)))
}

// A polygon's last corner is followed by its first.
pub fn corner(polygon: [Point], index: Int) -> Point { polygon[index.floor_mod(polygon.size)] }

// The shoelace sum, which is twice the area whichever way round the polygon runs.
pub fn shoelace(polygon: [Point]) -> F64 {
  var sum = 0.0
  for i, here in polygon { sum += here.cross(corner(polygon, i + 1)) }
  sum.abs()
}

pub fn perimeter(polygon: [Point]) -> F64 {
  var sum = 0.0
  for i, here in polygon { sum += distance(here, corner(polygon, i + 1)) }
  sum
}

pub fn encloses(polygon: [Point], place: Point) -> Bool {
  var is_inside = false
  for i, a in polygon {
    b = corner(polygon, i + 1)
    if (a.y > place.y) == (b.y > place.y) { continue }
    if place.x < a.x + (place.y - a.y) / (b.y - a.y) * (b.x - a.x) { is_inside = not is_inside }
  }

  is_inside
}

pub fn crosses_itself(polygon: [Point]) -> Bool {
  for i, a in polygon {
    b = corner(polygon, i + 1)

    // An edge always touches its neighbours, and the last edge is a neighbour of the first.
    end = if i == 0 { polygon.size - 1 } else { polygon.size }
    for j in i + 2..end {
      if edges_cross(a, b, polygon[j], corner(polygon, j + 1)) { return true }
    }
  }

  false
}

// Whether a corner lies on an edge other than its own two. The line may cross itself there, though
// no two of its edges do.
pub fn touches_itself(polygon: [Point]) -> Bool {
  for i, a in polygon {
    b = corner(polygon, i + 1)
    for j in i + 2..i + polygon.size {
      if is_on_edge(a, b, corner(polygon, j)) { return true }
    }
  }

  false
}

fn is_on_edge(from: Point, to: Point, place: Point) -> Bool {
  distance(from, place) + distance(place, to) - distance(from, to) < 1e-10
}

// Where the edge from `a` to `b` crosses the one from `c` to `d`.
pub fn crossing(a: Point, b: Point, c: Point, d: Point) -> Point? {
  if not edges_cross(a, b, c, d) { return none }
  a.mix(b, (c - a).cross(d - c) / (b - a).cross(d - c))
}

fn edges_cross(a: Point, b: Point, c: Point, d: Point) -> Bool {
  is_left_of(a, b, c) != is_left_of(a, b, d) and is_left_of(c, d, a) != is_left_of(c, d, b)
}

// The margin keeps rounding from putting the points of a straight stretch on both sides of it.
fn is_left_of(from: Point, to: Point, place: Point) -> Bool {
  (to - from).cross(place - from) > 1e-9 * (to - from).length_squared()
}
