// The points of the selected contour, which can be dragged or moved by the arrow keys.
import ../rules/geometry { Point }
import ../rules/outline { Outline }
import ../state/desk
import ../state/drag
import ../state/selection
import ./camera { Pin, direction_of, shifted }

pub view Handles() {
  contour = selection.contour else return
  outline = contour.outline() else return

  for index, place in outline.handles key index {
    <Handle id={contour.id} index={index} place={place}/>
  }
}

view Handle(id: Int, index: Int, place: Point) {
  var grabbed_at = place

  // While the line would cross itself, it keeps the last shape that didn't.
  fn follow(event: PointerEvent) {
    offset = drag.travel(event) else return
    outline = reshaped(id, index, shifted(@grabbed_at, offset)) else return
    desk.preview(it => it.set_extent(id, :drawn(outline)))
  }

  fn press(event: KeyEvent) {
    direction = direction_of(event.key) else return
    event.prevent_default()
    next = shifted(place, direction.scale(5.0))
    outline = reshaped(id, index, next) else return
    desk.change(it => it.set_extent(id, :drawn(outline)))
    camera.bring_into_view(next)
  }

  <Pin
    place={place}
    class="handle"
    role="button"
    tabindex="0"
    aria-label="Move point {index + 1}"
    on.pointerdown={if drag.start(event) { @grabbed_at = place }}
    on.pointermove={follow(event)}
    on.focus={camera.bring_into_view(place)}
    on.keydown={press(event)}
  >
    <circle class="reach" r="13"/>
    <circle r="5"/>
  </Pin>
}

fn reshaped(id: Int, index: Int, place: Point) -> Outline? {
  outline = try desk.study.contour(id)?.outline()
  outline.with_handle_at(index, place) catch _ { return none }
}
