// The logarithm of thickness against the square root of area, with the fitted segments or curve.
import ../explain/figures { value_of }
import ../rules/fit { Fit }
import ../rules/geometry { Point, distance, point }
import ../rules/line { Line, Plotted }
import ../rules/printing { precise }
import ../rules/segments { Segment, Segments }
import ../rules/study { Contour }
import ../rules/working { plot }
import ../state/desk
import ../state/layout
import ../state/selection
import ../views/hatch { Hatch }
import ../views/number { Number }
import ../views/phrase { Phrase }
import ./break_handle { BreakHandle }
import ./fitted_curve { FittedCurve }
import ./parts { ChartNote, RootAreaAxis, note_width, root_area_scale }
import ./plot_notes { Note, notes_on }
import ./room { Patch, first_clear }
import ./scale { Scale }

const top = 52.0
const bottom = 410.0

// In pixels, how far a label is below its dot and to the side, and about how wide a letter is.
const label_offset = 22.0
const letter_width = 7.0

const halo_radius = 13.0
const note_height = 40.0

// A note's numbers are bold, so they're wider than its words.
const digit_width = 9.0

// The axes allow for dropped contours too, so they hold still while the fit changes.
live points = desk.study.contours.map(plot)
live grid = root_area_scale(1.3 * (@points.map(it => it.x).max() else 1.0))
live across = with_room_for_labels(@grid, desk.study.contours)

live up = Scale {
  low: (@points.map(it => it.y).min() else 0.0) - 1.0,
  high: (@points.map(it => it.y).max() else 0.0) + 2.0,
  start: bottom,
  end: top,
}

// Moves zero to the right, until no label sticks out of the grid into the thickness axis's numbers.
fn with_room_for_labels(whole: Scale, contours: [Contour]) -> Scale {
  var start = whole.start
  for contour in contours {
    leftmost = whole.start + label_offset + label_width(contour) / 2.0
    along = plot(contour).x / whole.high
    start = max(start, (leftmost - along * whole.end) / (1.0 - along))
  }

  Scale { ..whole, start: start.ceil() }
}

// The kept contours run from `from` to `to`. There's no fit if they're too few for her choice.
pub view ThinningPlot(fit: Fit?, from: F64, to: F64) {
  ash_ends = if fit is some(:power_law(law)) { min(law.far.x, @across.high) } else { @across.high }

  <figure class="chart plot">
    <svg
      viewBox="0 0 {layout.width} {bottom + 42.0}"
      role="group"
      aria-label="Thickness against the square root of area"
    >
      <Hatch id="plot-hatch"/>
      <Unmeasured from={0.0} to={from}/>
      <Unmeasured from={to} to={ash_ends}/>
      <ThicknessAxis/>
      <RootAreaAxis across={@across} y={bottom}/>
      <clipPath id="plot-area"><rect y={top} width={@across.end} height={bottom - top}/></clipPath>
      <g clip-path="url(#plot-area)">
        match fit {
          some(:segments(segments)) => <FittedLines segments={segments}/>
          some(curve) => <FittedCurve fit={curve} from={from} to={to} across={@across} up={@up}/>
          none => {}
        }
      </g>
      if fit is some(:segments(:two(_, _, joint))) {
        <BreakHandle x={joint.x} across={@across} top={top} bottom={bottom}/>
      }
      for contour in desk.study.outward() { <Dot contour={contour} fit={fit}/> }
    </svg>
    if fit is some(found) { <Notes fit={found}/> }
  </figure>
}

view Unmeasured(from: F64, to: F64) {
  width = @across.at(to) - @across.at(from)

  <rect
    class="band"
    x={@across.at(from)}
    y={top}
    width={width}
    height={bottom - top}
    fill="url(#plot-hatch)"
  />
}

view ThicknessAxis() {
  <g class="axis up">
    <text class="axis-title" x="0" y="14">"↑ Thickness in cm, on a logarithmic scale"</text>
    for i, tick in @up.log_ticks() key i {
      y = @up.at(tick.ln())
      <line class="grid" x1={@grid.start} x2={@grid.end} y1={y} y2={y}/>
      <text x={@grid.start - 7.0} y={y} dy="4" text-anchor="end">{precise(tick)}</text>
    }
  </g>
}

view FittedLines(segments: Segments) {
  (first, last) = (segments.innermost(), segments.outermost())

  <Stretch line={first.line} from={0.0} to={first.from} class="extension"/>
  <Stretch line={last.line} from={last.to} to={@across.high} class="extension"/>
  for segment in segments.list() key segment.side.name {
    <Stretch
      line={segment.line}
      from={segment.from}
      to={segment.to}
      class="segment {segment.side.name}"
    />
  }
}

view Stretch(line: Line, from: F64, to: F64, ...line) {
  <line
    x1={@across.at(from)}
    y1={@up.at(line.y_at(from))}
    x2={@across.at(to)}
    y2={@up.at(line.y_at(to))}
    ...
  />
}

view Dot(contour: Contour, fit: Fit?) {
  fn select() { selection.select(:contour(contour.id, :root_area)) }

  (centre, label) = (dot_spot(contour), label_spot(contour, fit))
  segment = segment_of(fit, plot(contour))

  <g
    class="dot"
    class.lit={selection.lit_contours.has(contour.id)}
    class.outer={segment?.side == :outer}
    class.dropped={contour.is_dropped}
    role="button"
    tabindex="0"
    aria-label="The {contour.name()} contour on the plot"
    on.click={select()}
    on.keydown.enter={select()}
    on.keydown.space.prevent={select()}
  >
    <circle class="halo" cx={centre.x} cy={centre.y} r={halo_radius}/>
    <circle class="centre" cx={centre.x} cy={centre.y} r="6"/>
  </g>
  <text class="dot-label" x={label.x} y={label.y} text-anchor="middle">{contour.name()}</text>
}

fn dot_spot(contour: Contour) -> Point {
  point(@across.at(plot(contour).x), @up.at(plot(contour).y))
}

// The middle of the label's baseline.
fn label_spot(contour: Contour, fit: read Fit?) -> Point {
  (dot, x) = (dot_spot(contour), plot(contour).x)
  is_rising = match fit {
    some(:segments(_)) | none =>
      segment_of(fit, plot(contour)) is some(own) and own.line.thinning < 0.0
    some(curve) => curve.y_at(1.01 * x) > curve.y_at(x)
  }

  point(
    if is_rising { dot.x + label_offset } else { dot.x - label_offset },
    min(dot.y + label_offset, bottom - 3.0),
  )
}

fn label_width(contour: Contour) -> F64 { F64(contour.name().char_count()) * letter_width }

// A contour on the break is drawn as the outer segment's, unless the inner one has only one other.
fn segment_of(fit: read Fit?, dot: Plotted) -> Segment? {
  some(:segments(segments)) = fit else return none
  owners = segments.list().filter(it => it.own.points.has(dot))
  if segments.innermost().own.points.size == 2 { owners.first() } else { owners.last() }
}

view Notes(fit: Fit) {
  notes = notes_on(fit, @across.high)
  spots = spots_for(notes, fit)

  for i, note in notes key i {
    <ChartNote
      spot={spots[i]}
      class={if note.side is some(side) { side.name } else { "extrapolated" }}
    >
      <strong>{note.title}</strong>
      <Phrase terms={note.terms}>
        view number(figure) { <Number figure={figure}/> }
      </Phrase>
    </ChartNote>
  }
}

// Picks a spot for each note that's clear of the dots, their labels and the notes after it, or none
// if it has no such spot.
fn spots_for(notes: [Note], fit: Fit) -> List<Point?> {
  var spots = List<Point?>()
  var taken = desk.study.contours.flat_map(contour => [
    Patch.around(dot_spot(contour), halo_radius, halo_radius),
    Patch.around(label_spot(contour, fit) - point(0.0, 4.0), label_width(contour) / 2.0 + 2.0, 9.0),
  ])
  for note in notes.reversed() {
    found = first_clear(places_for(note, fit), taken)
    if found is some(patch) { taken.push(patch) }
    spots.insert(0, found.map(it => point(it.left, it.bottom)))
  }

  spots
}

// Where a note could go: just above the fit at its x, or else higher up or a little way along it.
// The nearest come first.
fn places_for(note: Note, fit: Fit) -> List<Patch> {
  width = max(note_width, text_width(note))

  var corners = List<Point>()
  for pixels in -120..=120 by 20 {
    var corner = spot_above(max(note.x + F64(pixels) * @across.per_pixel(), 0.0), note, fit)
    corner.x = min(corner.x, layout.width - width)
    while corner.y >= top + note_height {
      corners.push(corner)
      corner.y -= 4.0
    }
  }

  wanted = spot_above(note.x, note, fit)
  corners.sorted_by(it => distance(it, wanted)).map(it => {
    Patch { left: it.x, right: it.x + width, top: it.y - note_height, bottom: it.y }
  })
}

// Every segment's note has much the same few words, so they're all allowed the same room.
fn text_width(note: Note) -> F64 {
  var letters = 0, digits = 0
  for term in note.terms {
    match term {
      :words(words) => letters += words.char_count()
      :number(figure) => digits += value_of(desk.current, figure)?.shown.text().char_count() else 0
    }
  }

  for_words = if note.line is none { 10.0 + letter_width * F64(letters) } else { 120.0 }
  for_words + digit_width * F64(digits)
}

// A fit that rises has to be cleared at the note's far end.
fn spot_above(x: F64, note: Note, fit: Fit) -> Point {
  highest = max(y_under(x, note, fit), y_under(x + 180.0 * @across.per_pixel(), note, fit))
  point(@across.at(x) + 14.0, (@up.at(highest) - 10.0).clamp(top + note_height, bottom))
}

fn y_under(x: F64, note: Note, fit: Fit) -> F64 {
  if note.line is some(line) { return line.y_at(x) }

  // The Weibull curve has no thickness at the vent itself.
  fit.y_at(max(x, @across.per_pixel()))
}
