// A drag shows its effect as it goes, but saves nothing until it's let go. So it's one step to
// undo, and one that's interrupted leaves no trace.
import ../rules/geometry { Point, point }
import ./desk

// A press that moves less than this many pixels is only a click.
const slack = 3.0

type Grip { pointer: Int, origin: Point, has_moved: Bool = false }

var grip: Grip? = none

// Returns false if this press can't start a drag, as a second finger can't.
pub fn start(event: PointerEvent) -> Bool {
  event.stop_propagation()
  if event.button != 0 or (@grip is some(held) and held.pointer != event.id) { return false }
  @grip = Grip { pointer: event.id, origin: point(event.client_x, event.client_y) }
  true
}

// How far the drag has gone, in pixels right and down. It's measured against the window, since the
// page may shift as its numbers change. This is none if the event is no part of a drag.
pub fn travel(event: PointerEvent) -> Point? {
  held = try @grip
  offset = point(event.client_x, event.client_y) - held.origin
  if held.pointer != event.id or (not held.has_moved and offset.length() < slack) { return none }
  @grip = Grip { ..held, has_moved: true }
  offset
}

// The page calls this for every pointer that lifts, since what was held may have gone meanwhile.
pub fn finish(event: PointerEvent) {
  if @grip?.pointer != event.id { return }
  @grip = none
  desk.keep_preview()
}

// Returns whether there was a drag to cancel.
pub fn cancel() -> ignorable Bool {
  desk.drop_preview()
  @grip.take() is not none
}
