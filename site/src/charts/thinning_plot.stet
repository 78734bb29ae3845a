// The logarithm of thickness against the square root of area, with the fitted segments or curve.
import ../explain/figures { Figure, value_of }
import ../rules/fit { Fit }
import ../rules/geometry { Point, distance, point }
import ../rules/line { Line, Plotted }
import ../rules/printing { precise }
import ../rules/segments { Segment, Segments }
import ../rules/study { Contour }
import ../rules/working { plot }
import ../state/desk
import ../state/layout
import ../state/selection
import ../views/hatch { Hatch }
import ../views/number { Number }
import ../views/phrase { Phrase }
import ./break_handle { BreakHandle }
import ./fitted_curve { FittedCurve, Remark, remarks_on }
import ./parts { Annotation, RootAreaAxis, annotation_width, root_area_scale }
import ./room { Patch, first_clear }
import ./scale { Scale }

const top = 52.0
const bottom = 410.0

// In pixels, how far a label is below its dot and to the side, and about how wide a letter is.
const label_offset = 22.0
const letter_width = 7.0

const halo_radius = 13.0
const remark_height = 40.0

// The axes allow for dropped contours too, so they hold still while the fit changes.
live points = desk.study.contours.map(plot)
live grid = root_area_scale(1.3 * (@points.map(it => it.x).max() else 1.0))
live across = with_room_for_labels(@grid, desk.study.contours)

live up = Scale {
  low: (@points.map(it => it.y).min() else 0.0) - 1.0,
  high: (@points.map(it => it.y).max() else 0.0) + 2.0,
  start: bottom,
  end: top,
}

// Moves zero to the right, until no label sticks out of the grid into the thickness axis's numbers.
fn with_room_for_labels(whole: Scale, contours: [Contour]) -> Scale {
  var start = whole.start
  for contour in contours {
    leftmost = whole.start + label_offset + label_width(contour) / 2.0
    along = plot(contour).x / whole.high
    start = max(start, (leftmost - along * whole.end) / (1.0 - along))
  }

  Scale { ..whole, start: start.ceil() }
}

// The kept contours run from `from` to `to`. There's no fit if they're too few for her choice.
pub view ThinningPlot(fit: Fit?, from: F64, to: F64) {
  ash_ends = if fit is some(:power_law(law)) { min(law.far.x, @across.high) } else { @across.high }

  <figure class="chart plot">
    <svg
      viewBox="0 0 {layout.width} {bottom + 42.0}"
      role="group"
      aria-label="Thickness against the square root of area"
    >
      <Hatch id="plot-hatch"/>
      <Unmeasured from={0.0} to={from}/>
      <Unmeasured from={to} to={ash_ends}/>
      <ThicknessAxis/>
      <RootAreaAxis across={@across} y={bottom}/>
      <clipPath id="plot-area"><rect y={top} width={@across.end} height={bottom - top}/></clipPath>
      <g clip-path="url(#plot-area)">
        match fit {
          some(:segments(segments)) => <FittedLines segments={segments}/>
          some(curve) => <FittedCurve fit={curve} from={from} to={to} across={@across} up={@up}/>
          none => {}
        }
      </g>
      if fit is some(:segments(:two(_, _, joint))) {
        <BreakHandle x={joint.x} across={@across} top={top} bottom={bottom}/>
      }
      for contour in desk.study.outward() { <Dot contour={contour} fit={fit}/> }
    </svg>
    match fit {
      some(:segments(segments)) => <Remarks segments={segments}/>
      some(curve) => <CurveRemarks fit={curve}/>
      none => {}
    }
  </figure>
}

view Unmeasured(from: F64, to: F64) {
  width = @across.at(to) - @across.at(from)

  <rect
    class="band"
    x={@across.at(from)}
    y={top}
    width={width}
    height={bottom - top}
    fill="url(#plot-hatch)"
  />
}

view ThicknessAxis() {
  <g class="axis up">
    <text class="axis-title" x="0" y="14">"↑ Thickness in cm, on a logarithmic scale"</text>
    for i, tick in @up.log_ticks() key i {
      y = @up.at(tick.ln())
      <line class="grid" x1={@grid.start} x2={@grid.end} y1={y} y2={y}/>
      <text x={@grid.start - 7.0} y={y} dy="4" text-anchor="end">{precise(tick)}</text>
    }
  </g>
}

view FittedLines(segments: Segments) {
  (first, last) = (segments.innermost(), segments.outermost())

  <Stretch line={first.line} from={0.0} to={first.from} class="extension"/>
  <Stretch line={last.line} from={last.to} to={@across.high} class="extension"/>
  for segment in segments.list() key segment.side.name {
    <Stretch
      line={segment.line}
      from={segment.from}
      to={segment.to}
      class="segment {segment.side.name}"
    />
  }
}

view Stretch(line: Line, from: F64, to: F64, ...line) {
  <line
    x1={@across.at(from)}
    y1={@up.at(line.y_at(from))}
    x2={@across.at(to)}
    y2={@up.at(line.y_at(to))}
    ...
  />
}

view Dot(contour: Contour, fit: Fit?) {
  fn select() { selection.select(:contour(contour.id, :root_area)) }

  (centre, label) = (dot_spot(contour), label_spot(contour, fit))
  segment = segment_of(fit, plot(contour))

  <g
    class="dot"
    class.lit={selection.lit_contours.has(contour.id)}
    class.outer={segment?.side == :outer}
    class.dropped={contour.is_dropped}
    role="button"
    tabindex="0"
    aria-label="The {contour.name()} contour on the plot"
    on.click={select()}
    on.keydown.enter={select()}
    on.keydown.space.prevent={select()}
  >
    <circle class="halo" cx={centre.x} cy={centre.y} r={halo_radius}/>
    <circle class="centre" cx={centre.x} cy={centre.y} r="6"/>
  </g>
  <text class="dot-label" x={label.x} y={label.y} text-anchor="middle">{contour.name()}</text>
}

fn dot_spot(contour: Contour) -> Point {
  point(@across.at(plot(contour).x), @up.at(plot(contour).y))
}

// The middle of the label's baseline.
fn label_spot(contour: Contour, fit: read Fit?) -> Point {
  (dot, x) = (dot_spot(contour), plot(contour).x)
  is_rising = match fit {
    some(:segments(_)) | none =>
      segment_of(fit, plot(contour)) is some(own) and own.line.thinning < 0.0
    some(curve) => curve.y_at(1.01 * x) > curve.y_at(x)
  }

  point(
    if is_rising { dot.x + label_offset } else { dot.x - label_offset },
    min(dot.y + label_offset, bottom - 3.0),
  )
}

fn label_width(contour: Contour) -> F64 { F64(contour.name().char_count()) * letter_width }

// A contour on the break is drawn as the outer segment's, unless the inner one has only one other.
fn segment_of(fit: read Fit?, dot: Plotted) -> Segment? {
  some(:segments(segments)) = fit else return none
  owners = segments.list().filter(it => it.own.points.has(dot))
  if segments.innermost().own.points.size == 2 { owners.first() } else { owners.last() }
}

view Remarks(segments: Segments) {
  spots = remark_spots(segments)

  <Annotation spot={spots[0]} class="extrapolated">
    <strong>"At the vent"</strong>
    "the line reaches " <Number figure={:line(segments.innermost().side, :vent_thickness)}/>
  </Annotation>
  for i, segment in segments.list() key i {
    <Annotation spot={spots[i + 1]} class={segment.side.name}>
      <strong>"The {segment.side.title}"</strong>
      if segment.line.thinning > 0.0 {
        "halves every " <Number figure={:line(segment.side, :halving)}/>
      } else {
        "doesn’t thin with distance"
      }
    </Annotation>
  }
}

// One spot is above the line at the vent, and one above each segment.
fn remark_spots(segments: Segments) -> List<Point?> {
  first = segments.innermost()
  var choices: List<List<Patch>> = [
    places_above_line(first.line, 0.0, :line(first.side, :vent_thickness)),
  ]
  for segment in segments.list() {
    x = 0.6 * segment.from + 0.4 * segment.to
    choices.push(places_above_line(segment.line, x, :line(segment.side, :halving)))
  }

  clear_spots(choices, Fit.segments(segments))
}

fn places_above_line(line: Line, x: F64, figure: Figure) -> List<Patch> {
  places_above(x, 120.0 + 9.0 * letters_in(figure), it => line.y_at(it))
}

fn letters_in(figure: Figure) -> F64 {
  F64(value_of(desk.current, figure)?.shown.text().char_count() else 0)
}

view CurveRemarks(fit: Fit) {
  remarks = remarks_on(fit, @across.high)
  spots = clear_spots(remarks.map(it => places_above_curve(fit, it)), fit)

  for i, remark in remarks key i {
    <Annotation
      spot={spots[i]}
      class={if remark.is_extrapolated { "extrapolated" } else { "only" }}
    >
      <strong>{remark.title}</strong>
      <Phrase terms={remark.terms}>
        view number(figure) { <Number figure={figure}/> }
      </Phrase>
    </Annotation>
  }
}

fn places_above_curve(fit: Fit, remark: Remark) -> List<Patch> {
  width = remark.terms.sum(term => match term {
    :words(words) => letter_width * F64(words.char_count())
    :number(figure) => 9.0 * letters_in(figure)
  })

  // The Weibull curve has no thickness at the vent itself.
  places_above(remark.x, 10.0 + width, x => fit.y_at(max(x, @across.per_pixel())))
}

// Picks a place for each remark that's clear of the dots, their labels and the remarks after it, or
// none if it has no such place.
fn clear_spots(choices: [List<Patch>], fit: read Fit?) -> List<Point?> {
  var spots = List<Point?>()
  var taken = desk.study.contours.flat_map(contour => [
    Patch.around(dot_spot(contour), halo_radius, halo_radius),
    Patch.around(label_spot(contour, fit) - point(0.0, 4.0), label_width(contour) / 2.0 + 2.0, 9.0),
  ])
  for places in choices.reversed() {
    found = first_clear(places, taken)
    if found is some(patch) { taken.push(patch) }
    spots.insert(0, found.map(it => point(it.left, it.bottom)))
  }

  spots
}

// Where a remark could go: just above the fit at x, or else higher up or a little way along it. The
// nearest come first.
fn places_above(x: F64, text_width: F64, y_at: fn(F64) -> F64) -> List<Patch> {
  width = max(annotation_width, text_width)

  var corners = List<Point>()
  for pixels in -120..=120 by 20 {
    var corner = spot_above(max(x + F64(pixels) * @across.per_pixel(), 0.0), y_at)
    corner.x = min(corner.x, layout.width - width)
    while corner.y >= top + remark_height {
      corners.push(corner)
      corner.y -= 4.0
    }
  }

  wanted = spot_above(x, y_at)
  corners.sorted_by(it => distance(it, wanted)).map(it => {
    Patch { left: it.x, right: it.x + width, top: it.y - remark_height, bottom: it.y }
  })
}

// A fit that rises has to be cleared at the remark's far end.
fn spot_above(x: F64, y_at: fn(F64) -> F64) -> Point {
  highest = max(y_at(x), y_at(x + 180.0 * @across.per_pixel()))
  point(@across.at(x) + 14.0, (@up.at(highest) - 10.0).clamp(top + remark_height, bottom))
}
