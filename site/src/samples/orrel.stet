// Mount Orrel, an invented volcano, and the country round it. Places are in km from its vent.
import random
import ../rules/geometry { Point, distance, point, vent }
import ../rules/outline { smooth_loop }

pub const south_west = point(-17.0, -26.25)
pub const north_east = point(67.0, 26.25)

pub data Town { key name: Text, place: Point }

pub const towns: List<Town> = [
  Town { name: "Port Ansel", place: point(50.6, -9.0) },
  Town { name: "Harrow Ford", place: point(3.0, 22.5) },
  Town { name: "Tolle", place: point(-8.0, -18.0) },
]

// The sea goes on past the map's eastern edge.
pub const sea = smooth_loop([
  point(47.0, 34.0), point(50.0, 25.0), point(55.5, 21.0), point(55.0, 16.5), point(59.0, 12.0),
  point(57.5, 6.0), point(58.5, 1.0), point(55.0, -3.0), point(51.5, -7.0), point(52.5, -12.0),
  point(56.0, -15.0), point(53.0, -19.5), point(47.0, -22.0), point(43.0, -27.0),
  point(44.0, -36.0), point(90.0, -36.0), point(90.0, 36.0),
])

// The mountain's slopes, as rings from its foot to its summit.
pub const relief: List<List<Point>> = [13.5, 10.0, 7.0, 4.5, 2.5].map(radius => ridged_ring(radius))

fn ridged_ring(radius: F64) -> List<Point> {
  smooth_loop(List.filled_by(28, i => {
    angle = (F64(i) * 360.0 / 28.0).to_radians()
    ridges = 1.0 + 0.07 * (7.0 * angle).sin() + 0.09 * (3.0 * angle + radius / 5.0).cos()
    geometry.polar(radius * ridges, angle)
  }))
}

// The places that the observatory visits after every eruption. Most are downwind, to the east.
pub const sites = scatter_sites(64)

fn scatter_sites(count: Int) -> List<Point> {
  var rng = random.new(11), found = List<Point>()
  while found.size < count {
    place = geometry.to_ten_metres(geometry.polar(6.5 + 53.0 * rng.float(), 1.1 * rng.normal()))
    if can_be_site(place) and found.all(other => distance(place, other) > 4.2) { found.push(place) }
  }

  found.sorted_by(place => distance(place, vent))
}

// A site is on land, and clear of the map's edges and names.
fn can_be_site(place: Point) -> Bool {
  is_on_map = place.x > south_west.x + 4.0 and place.y.abs() < north_east.y - 3.0
  is_clear = towns.all(town => distance(town.place, place) > 6.0)
  is_on_map and is_clear and not geometry.encloses(sea, place + point(2.0, 0.0))
}
