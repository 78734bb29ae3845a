// How the open eruption's map is framed and zoomed.
import extra/zoomable { Zoom, Zoomable }
import ../rules/geometry { Point }
import ../samples/orrel
import ../state/desk
import ../state/layout
import ./frame { Frame }

var zoom = Zoom.new()

// A drag doesn't move the ground until it's let go.
pub live ground = if desk.eruption.is_mapped {
  Frame.between(orrel.south_west, orrel.north_east)
} else {
  Frame.around(desk.saved_study)
}

// The size of one screen pixel, in the map's units.
pub live pixel = frame.width / layout.width / @zoom.scale
pub live pixels_per_km = @ground.units_per_km / @pixel

pub fn zoom_out() { @zoom = Zoom.new() }

pub view Lens(children: view()) {
  <Zoomable label="Map of the ash fall" zoom={edit @zoom} most={16.0}>children()</Zoomable>
}

// Draws its children at a place, in screen pixels, so they stay the same size at any zoom.
pub view Pin(place: Point, children: view(), ...g) {
  spot = @ground.spot(place)
  <g transform="translate({spot.x} {spot.y}) scale({@pixel})" ...>children()</g>
}
