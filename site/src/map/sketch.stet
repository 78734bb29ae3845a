// Drawing a new contour, by clicking its points or by tracing it in one stroke.
import widgets/toasts
import ../keys
import ../rules/geometry { Point, distance }
import ../rules/outline { Flaw, Outline, smooth_loop }
import ../rules/study { Reading }
import ../rules/tracing
import ../rules/units { Thickness }
import ../samples/eruptions { Eruption }
import ../state/desk
import ../state/selection
import ./camera { Pin }
import ./frame { height, width }

// In screen pixels. A click this near one of the line's points is on that point.
const point_radius = 12.0

// In screen pixels. A press that travels less than this can't close the line, so a hand that
// wobbles as it clicks isn't taken to have traced a tiny loop.
const least_closing_travel = 12.0

// A point of the line, and the way that she traced to it from the one before, if she did.
type Leg { end: Point, is_traced: Bool = false, way: List<Point> = [] }

type Sketch { points: List<Leg> = [], taken_back: List<Leg> = [], thickness: Thickness? = none }

// `clicked` is where the point goes if this turns out to be a click. `travel` is in screen pixels.
type Pen { pointer: Int, clicked: Point, stroke: List<Point>, travel: F64 = 0.0 }

pub var is_drawing = false

var draft = Sketch {}

// The lines that she was drawing in the eruptions that aren't open.
var set_aside = Map<Eruption, Sketch>()

// The pointer that's drawing, while it's down.
var pen: Pen? = none

live line = @draft.points.flat_map(it => it.way + [it.end])
live pixel_in_km = 1.0 / camera.pixels_per_km

pub live has_points = @is_drawing and not @draft.points.is_empty()
pub live can_put_back = @is_drawing and not @draft.taken_back.is_empty()

pub fn begin() {
  selection.clear()
  (@is_drawing, @draft, @pen) = (true, Sketch {}, none)
}

pub fn take_back() {
  if @draft.points.pop() is some(leg) { @draft.taken_back.push(leg) }
}

pub fn put_back() {
  if @draft.taken_back.pop() is some(leg) { @draft.points.push(leg) }
}

pub fn change_eruption(from: Eruption, to: Eruption) {
  if @is_drawing { @set_aside[from] = @draft }
  waiting = @set_aside.swap_remove(to)
  (@is_drawing, @draft, @pen) = (waiting is not none, waiting else Sketch {}, none)
}

pub fn abandon() { @is_drawing = false }

// The map lights up the readings that the new line ought to go round.
pub fn should_enclose(reading: Reading) -> Bool {
  @is_drawing and @draft.thickness is some(least) and reading.depth >= least
}

fn drawn_outline() -> Outline {
  is_traced = @draft.points.any(it => it.is_traced)
  if is_traced { tracing.outline_along(@line, @pixel_in_km) } else { Outline.through(@line) }
}

// Returns what's wrong with the line, if anything is.
fn finish() -> ignorable Flaw? {
  @pen = none
  outline = drawn_outline() catch flaw {
    toasts.show(flaw.message, kind: :warning)
    return flaw
  }

  given = @draft.thickness else {
    toasts.show("Give the contour’s thickness, and then finish it.")
    Window.focus("new-thickness")
    return none
  }

  var id = 0
  desk.change(study => id = study.add(given, :drawn(outline)))
  selection.select(:contour(id, :area))
  @is_drawing = false
  none
}

fn press(event: PointerEvent) {
  // Otherwise the map would pan, and take the focus from the thickness.
  event.stop_propagation()
  event.prevent_default()
  if event.button != 0 or @pen is not none { return }

  (x, y) = spot_under(event)
  stroke: List<Point> = [camera.ground.traced_place(x, y, camera.pixel)]
  @pen = Pen { pointer: event.id, clicked: camera.ground.nearest_place(x, y), stroke }
}

fn follow(event: PointerEvent) {
  if edit @pen is some(held) and held.pointer == event.id {
    (x, y) = spot_under(event)
    place = camera.ground.traced_place(x, y, camera.pixel)
    step = pixels_between(place, held.stroke[held.stroke.size - 1])
    if step < tracing.least_step { return }
    held.stroke.push(place)
    held.travel += step
  }
}

fn lift(event: PointerEvent) {
  if @pen?.pointer != event.id { return }
  Pen { clicked, stroke, travel, .. } = @pen.take() else return
  can_close = travel >= least_closing_travel
  if can_close and tracing.closing_part(@line, stroke, @pixel_in_km) is some(part) {
    close_with(part)
  } else if is_only_a_click(stroke) {
    mark(clicked)
  } else {
    extend_along(stroke)
  }
}

// A stroke leaves its points `tracing.spacing` apart. One that never gets so far from its start is
// too short to need a second point, so it's taken for a click that slipped.
fn is_only_a_click(stroke: [Point]) -> Bool {
  stroke.all(it => pixels_between(it, stroke[0]) < tracing.spacing)
}

fn mark(place: Point) {
  if @draft.points.size >= 3 and pixels_between(place, @line[0]) < point_radius {
    finish()
  } else if not (@line.last() is some(last) and pixels_between(place, last) < point_radius) {
    @draft.points.push(Leg { end: place })
    @draft.taken_back.clear()
  }
}

fn close_with(stroke: [Point]) {
  before = copy @draft
  extend_along(stroke)

  // Taking back a point couldn't mend these, and the stroke would be in the way of her next one.
  if finish() is some(:too_narrow | :no_area) { @draft = before }
}

fn extend_along(stroke: [Point]) {
  places = tracing.with_straight_sides(stroke, @pixel_in_km)
  ends = tracing.spaced(places, tracing.spacing * @pixel_in_km)
  var way = List<Point>()
  for i, place in places {
    if ends.has(i) or i == places.size - 1 {
      @draft.points.push(Leg { end: place, is_traced: true, way: replace(edit way, []) })
    } else {
      way.push(place)
    }
  }

  @draft.taken_back.clear()
}

// In the map's units.
fn spot_under(event: PointerEvent) -> (F64, F64) {
  (event.x * width / event.width, event.y * height / event.height)
}

fn pixels_between(a: Point, b: Point) -> F64 { distance(a, b) * camera.pixels_per_km }

pub view SketchLayer() {
  if @line.size >= 2 {
    <path class="sketch" d={camera.ground.closed_path(smooth_loop(@line))}/>
  }
  for i, leg in @draft.points key i {
    <Pin place={leg.end} class="handle">
      <circle r={if i == 0 { 8 } else { 4 }}/>
    </Pin>
  }
  <StrokeUnderWay/>
  <rect
    class="drawing-surface"
    width={width}
    height={height}
    on.pointerdown={press(event)}
    on.pointermove={follow(event)}
    on.pointerup={lift(event)}
    on.pointercancel={lift(event)}
  />
  <Pencil/>
}

view StrokeUnderWay() {
  stroke = @pen?.stroke else return

  <path class="sketch" d={camera.ground.path(stroke)}/>
  <Pin place={stroke[0]} class="handle">
    <circle r={if @has_points { 4 } else { 8 }}/>
  </Pin>
}

// The keyboard's pointer, which shows only while it has the focus.
view Pencil() {
  var moved_to: Point? = none
  live place = @moved_to else camera.middle

  fn steer(event: KeyEvent) {
    direction = camera.direction_of(event.key) else return
    event.prevent_default()
    @moved_to = camera.shifted(@place, direction.scale(if event.shift { 3.0 } else { 15.0 }))
    camera.bring_into_view(@place)
  }

  <Pin
    place={@place}
    class="pencil"
    role="button"
    tabindex="0"
    aria-label="Pencil: the arrow keys move it, and Enter adds a point"
    on.focus={camera.bring_into_view(@place)}
    on.keydown={steer(event)}
    on.keydown.enter.prevent={mark(@place)}
    on.keydown.space.prevent={mark(@place)}
  >
    <path d="M-14 0H14M0 -14V14"/>
  </Pin>
}

// The thickness keeps the focus while she draws. There, Undo and Redo reach the line's points or
// her typing, and never the study.
fn press_in_thickness(event: KeyEvent) {
  match keys.command_for(event) {
    some(:undo) if @has_points => take_back()
    some(:redo) if @can_put_back => put_back()
    else => return
  }

  event.prevent_default()
}

pub view SketchTools() {
  <form class="toolbar" on.submit={finish()}>
    <label class="inline">
      "New contour, in cm"
      <input
        id="new-thickness"
        inputmode="decimal"
        autofocus
        value={edit @draft.thickness}
        on.keydown={press_in_thickness(event)}
      />
    </label>
    <button class="primary">"Finish"</button>
    <button type="button" disabled={not @has_points} on.click={take_back()}>
      "Take back a point"
    </button>
    <button type="button" class="ghost" on.click={abandon()}>"Cancel"</button>
  </form>
}
