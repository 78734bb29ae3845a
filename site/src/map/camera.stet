// How the open eruption's map is framed and zoomed.
import extra/zoomable { Zoom, Zoomable }
import ../rules/geometry { Point, point }
import ../samples/orrel
import ../state/desk
import ../state/layout
import ./frame { Frame }

var zoom = Zoom.new()

// A drag doesn't move the ground until it's let go.
pub live ground = if desk.eruption.is_mapped {
  Frame.between(orrel.south_west, orrel.north_east)
} else {
  Frame.around(desk.saved_study)
}

// The size of one screen pixel, in the map's units.
pub live pixel = frame.width / layout.width / @zoom.scale
pub live pixels_per_km = @ground.units_per_km / @pixel

// How much ground is in view, from side to side.
pub live km_across = frame.width / @ground.units_per_km / @zoom.scale

pub fn zoom_out() { @zoom = Zoom.new() }

// The place that's in the middle of the screen.
pub live middle = @ground.nearest_place(@zoom.x * frame.width, @zoom.y * frame.height)

pub fn bring_into_view(place: Point) {
  (spot, half) = (@ground.spot(place), 0.5 / @zoom.scale)
  (x, y) = (spot.x / frame.width, spot.y / frame.height)
  if (x - @zoom.x).abs() <= half and (y - @zoom.y).abs() <= half { return }
  @zoom = Zoom.new(scale: @zoom.scale, x: x.clamp(half, 1.0 - half), y: y.clamp(half, 1.0 - half))
}

// The place that's this many screen pixels right and down from another.
pub fn shifted(place: Point, pixels: Point) -> Point {
  spot = @ground.spot(place) + pixels.scale(@pixel)
  @ground.nearest_place(spot.x, spot.y)
}

pub table direction_of(key: Str) -> Point? {
  "ArrowLeft"  => point(-1.0, 0.0)
  "ArrowRight" => point(1.0, 0.0)
  "ArrowUp"    => point(0.0, -1.0)
  "ArrowDown"  => point(0.0, 1.0)
  else         => none
}

pub view Lens(children: view()) {
  <Zoomable label="Map of the ash fall" zoom={edit @zoom} most={16.0}>children()</Zoomable>
}

// Draws its children at a place, in screen pixels, so they stay the same size at any zoom.
pub view Pin(place: Point, children: view(), ...g) {
  spot = @ground.spot(place)
  <g transform="translate({spot.x} {spot.y}) scale({@pixel})" ...>children()</g>
}
