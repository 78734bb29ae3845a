// The points of the selected contour, which can be dragged or moved by the arrow keys.
import ../rules/geometry { Point, point }
import ../rules/outline { Outline }
import ../state/desk
import ../state/drag
import ../state/selection
import ./camera { Pin }

pub view Handles() {
  contour = selection.contour else return
  outline = contour.outline() else return

  for index, place in outline.handles key index {
    <Handle id={contour.id} index={index} place={place}/>
  }
}

view Handle(id: Int, index: Int, place: Point) {
  var grabbed_at = place

  // While the line would cross itself, it keeps the last shape that didn't.
  fn follow(event: PointerEvent) {
    offset = drag.travel(event) else return
    outline = reshaped(id, index, shifted(@grabbed_at, offset)) else return
    desk.preview(it => it.set_extent(id, :drawn(outline)))
  }

  fn press(event: KeyEvent) {
    offset = nudge(event.key) else return
    event.prevent_default()
    outline = reshaped(id, index, shifted(place, offset)) else return
    desk.change(it => it.set_extent(id, :drawn(outline)))
  }

  <Pin
    place={place}
    class="handle"
    role="button"
    tabindex="0"
    aria-label="Move point {index + 1}"
    on.pointerdown={if drag.start(event) { @grabbed_at = place }}
    on.pointermove={follow(event)}
    on.keydown={press(event)}
  >
    <circle class="reach" r="13"/>
    <circle r="5"/>
  </Pin>
}

fn reshaped(id: Int, index: Int, place: Point) -> Outline? {
  outline = try desk.study.contour(id)?.outline()
  outline.with_handle_at(index, place) catch _ { return none }
}

// The place that's this many screen pixels right and down from another.
fn shifted(place: Point, pixels: Point) -> Point {
  spot = camera.ground.spot(place) + pixels.scale(camera.pixel)
  camera.ground.nearest_place(spot.x, spot.y)
}

table nudge(key: Str) -> Point? {
  "ArrowLeft"  => point(-5.0, 0.0)
  "ArrowRight" => point(5.0, 0.0)
  "ArrowUp"    => point(0.0, -5.0)
  "ArrowDown"  => point(0.0, 5.0)
  else         => none
}
