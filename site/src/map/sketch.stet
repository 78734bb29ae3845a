// Drawing a new contour, by clicking its points or by tracing it in one stroke.
import widgets/shortcuts
import widgets/toasts
import ../rules/geometry { Point, distance }
import ../rules/outline { Outline, smooth_loop }
import ../rules/study { Reading }
import ../rules/units { Thickness }
import ../samples/eruptions { Eruption }
import ../state/desk
import ../state/selection
import ./camera { Pin }
import ./frame { height, width }

// In screen pixels. A stroke leaves a point every so often, and a press this near a point is on it.
const stroke_spacing = 34.0
const on_point = 12.0

type Sketch { points: List<Point> = [], taken_back: List<Point> = [], thickness: Thickness? = none }

pub var is_drawing = false

var draft = Sketch {}

// The lines that she was drawing in the eruptions that aren't open.
var set_aside = Map<Eruption, Sketch>()

// The pointer that's tracing, while it's down.
var pen: Int? = none

pub live has_points = @is_drawing and not @draft.points.is_empty()
pub live can_put_back = @is_drawing and not @draft.taken_back.is_empty()

pub fn begin() {
  selection.clear()
  (@is_drawing, @draft, @pen) = (true, Sketch {}, none)
}

pub fn take_back() {
  if @draft.points.pop() is some(place) { @draft.taken_back.push(place) }
}

pub fn put_back() {
  if @draft.taken_back.pop() is some(place) { @draft.points.push(place) }
}

pub fn change_eruption(from: Eruption, to: Eruption) {
  if @is_drawing { @set_aside[from] = @draft }
  waiting = @set_aside.swap_remove(to)
  (@is_drawing, @draft, @pen) = (waiting is not none, waiting else Sketch {}, none)
}

pub fn abandon() { @is_drawing = false }

// The map lights up the readings that the new line ought to go round.
pub fn should_enclose(reading: Reading) -> Bool {
  @is_drawing and @draft.thickness is some(least) and reading.depth >= least
}

fn finish() {
  @pen = none
  outline = Outline.through(@draft.points) catch flaw {
    toasts.show(flaw.message, kind: :warning)
    return
  }

  given = @draft.thickness else {
    toasts.show("Give the contour’s thickness, and then finish it.")
    Window.focus("new-thickness")
    return
  }

  var id = 0
  desk.change(study => id = study.add(given, :drawn(outline)))
  selection.select(:contour(id, :area))
  @is_drawing = false
}

fn press(event: PointerEvent) {
  // Otherwise the map would pan, and take the focus from the thickness.
  event.stop_propagation()
  event.prevent_default()
  if event.button != 0 or @pen is not none { return }

  @pen = event.id
  mark(place_under(event))
}

fn mark(place: Point) {
  if is_closing(place, on_point) { finish() } else { extend_to(place, on_point) }
}

// A hand seldom comes back exactly to where it began, so a stroke closes from farther off than a
// click.
fn trace_to(place: Point) {
  last = @draft.points.last() else return
  if pixels_between(place, last) < on_point { return }
  if is_closing(place, 2.0 * on_point) { finish() } else { extend_to(place, stroke_spacing) }
}

fn is_closing(place: Point, within: F64) -> Bool {
  @draft.points.size >= 3 and pixels_between(place, @draft.points[0]) < within
}

fn extend_to(place: Point, spacing: F64) {
  if @draft.points.last() is some(last) and pixels_between(place, last) < spacing { return }
  @draft.points.push(place)
  @draft.taken_back.clear()
}

fn lift(event: PointerEvent) {
  if @pen == event.id { @pen = none }
}

fn place_under(event: PointerEvent) -> Point {
  camera.ground.nearest_place(event.x * width / event.width, event.y * height / event.height)
}

fn pixels_between(a: Point, b: Point) -> F64 { distance(a, b) * camera.pixels_per_km }

pub view SketchLayer() {
  if @draft.points.size >= 2 {
    <path class="sketch" d={camera.ground.closed_path(smooth_loop(@draft.points))}/>
  }
  for i, place in @draft.points key i {
    <Pin place={place} class="handle">
      <circle r={if i == 0 { 8 } else { 4 }}/>
    </Pin>
  }
  <rect
    class="drawing-surface"
    width={width}
    height={height}
    on.pointerdown={press(event)}
    on.pointermove={if @pen == event.id { trace_to(place_under(event)) }}
    on.pointerup={lift(event)}
    on.pointercancel={lift(event)}
  />
  <Pencil/>
}

// The keyboard's pointer, which shows only while it has the focus.
view Pencil() {
  var moved_to: Point? = none
  live place = @moved_to else camera.middle

  fn steer(event: KeyEvent) {
    direction = camera.direction_of(event.key) else return
    event.prevent_default()
    @moved_to = camera.shifted(@place, direction.scale(if event.shift { 3.0 } else { 15.0 }))
    camera.bring_into_view(@place)
  }

  <Pin
    place={@place}
    class="pencil"
    role="button"
    tabindex="0"
    aria-label="Pencil: the arrow keys move it, and Enter adds a point"
    on.focus={camera.bring_into_view(@place)}
    on.keydown={steer(event)}
    on.keydown.enter.prevent={mark(@place)}
    on.keydown.space.prevent={mark(@place)}
  >
    <path d="M-14 0H14M0 -14V14"/>
  </Pin>
}

// The thickness keeps the focus while she draws, and the page's Undo isn't heard from a field.
fn press_in_thickness(event: KeyEvent) {
  match shortcuts.keys_of(event) {
    some("mod+z") if @has_points => take_back()
    some("mod+shift+z") if @can_put_back => put_back()
    else => return
  }

  event.prevent_default()
}

pub view SketchTools() {
  <form class="toolbar" on.submit={finish()}>
    <label class="inline">
      "New contour, in cm"
      <input
        id="new-thickness"
        inputmode="decimal"
        autofocus
        value={edit @draft.thickness}
        on.keydown={press_in_thickness(event)}
      />
    </label>
    <button class="primary">"Finish"</button>
    <button type="button" disabled={not @has_points} on.click={take_back()}>
      "Take back a point"
    </button>
    <button type="button" class="ghost" on.click={abandon()}>"Cancel"</button>
  </form>
}
