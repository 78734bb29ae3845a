// The logarithm of thickness against the square root of area, with the fitted segments or curve.
import ../rules/fit { Fit }
import ../rules/line { Line }
import ../rules/printing { precise }
import ../rules/segments { Segments }
import ../rules/study { Contour }
import ../rules/working { plot }
import ../state/desk
import ../state/layout
import ../state/selection
import ../views/hatch { Hatch }
import ../views/number { Number }
import ../views/phrase { Phrase }
import ./axes { bottom, dot_spot, halo_radius, label_spot, segment_of, top }
import ./break_handle { BreakHandle }
import ./fitted_curve { FittedCurve }
import ./note_placing { spots_for }
import ./parts { ChartNote, RootAreaAxis }
import ./plot_notes { notes_on }

// The kept contours run from `from` to `to`. There's no fit if they're too few for her choice.
pub view ThinningPlot(fit: Fit?, from: F64, to: F64) {
  ash_ends = if fit is some(:power_law(law)) {
    min(law.far.x, axes.across.high)
  } else {
    axes.across.high
  }

  <figure class="chart plot">
    <svg
      viewBox="0 0 {layout.width} {bottom + 42.0}"
      role="group"
      aria-label="Thickness against the square root of area"
    >
      <Hatch id="plot-hatch"/>
      <Unmeasured from={0.0} to={from}/>
      <Unmeasured from={to} to={ash_ends}/>
      <ThicknessAxis/>
      <RootAreaAxis across={axes.across} y={bottom}/>
      <clipPath id="plot-area">
        <rect y={top} width={axes.across.end} height={bottom - top}/>
      </clipPath>
      <g clip-path="url(#plot-area)">
        match fit {
          some(:segments(segments)) => <FittedLines segments={segments}/>
          some(curve) => <FittedCurve
            fit={curve}
            from={from}
            to={to}
            across={axes.across}
            up={axes.up}
          />
          none => {}
        }
      </g>
      if fit is some(:segments(:two(_, _, joint))) {
        <BreakHandle x={joint.x} across={axes.across} top={top} bottom={bottom}/>
      }
      for contour in desk.study.outward() { <Dot contour={contour} fit={fit}/> }
    </svg>
    if fit is some(found) { <Notes fit={found}/> }
  </figure>
}

view Unmeasured(from: F64, to: F64) {
  width = axes.across.at(to) - axes.across.at(from)

  <rect
    class="band"
    x={axes.across.at(from)}
    y={top}
    width={width}
    height={bottom - top}
    fill="url(#plot-hatch)"
  />
}

view ThicknessAxis() {
  <g class="axis up">
    <text class="axis-title" x="0" y="14">"↑ Thickness in cm, on a logarithmic scale"</text>
    for i, tick in axes.up.log_ticks() key i {
      y = axes.up.at(tick.ln())
      <line class="grid" x1={axes.grid.start} x2={axes.grid.end} y1={y} y2={y}/>
      <text x={axes.grid.start - 7.0} y={y} dy="4" text-anchor="end">{precise(tick)}</text>
    }
  </g>
}

view FittedLines(segments: Segments) {
  (first, last) = (segments.innermost(), segments.outermost())

  <Stretch line={first.line} from={0.0} to={first.from} class="extension"/>
  <Stretch line={last.line} from={last.to} to={axes.across.high} class="extension"/>
  for segment in segments.list() key segment.side.name {
    <Stretch
      line={segment.line}
      from={segment.from}
      to={segment.to}
      class="segment {segment.side.name}"
    />
  }
}

view Stretch(line: Line, from: F64, to: F64, ...line) {
  <line
    x1={axes.across.at(from)}
    y1={axes.up.at(line.y_at(from))}
    x2={axes.across.at(to)}
    y2={axes.up.at(line.y_at(to))}
    ...
  />
}

view Dot(contour: Contour, fit: Fit?) {
  fn select() { selection.select(:contour(contour.id, :root_area)) }

  (centre, label) = (dot_spot(contour), label_spot(contour, fit))
  segment = segment_of(fit, plot(contour))

  <g
    class="dot"
    class.lit={selection.lit_contours.has(contour.id)}
    class.outer={segment?.side == :outer}
    class.dropped={contour.is_dropped}
    role="button"
    tabindex="0"
    aria-label="The {contour.name()} contour on the plot"
    on.click={select()}
    on.keydown.enter={select()}
    on.keydown.space.prevent={select()}
  >
    <circle class="halo" cx={centre.x} cy={centre.y} r={halo_radius}/>
    <circle class="centre" cx={centre.x} cy={centre.y} r="6"/>
  </g>
  <text class="dot-label" x={label.x} y={label.y} text-anchor="middle">{contour.name()}</text>
}

view Notes(fit: Fit) {
  notes = notes_on(fit, axes.across.high)
  spots = spots_for(notes, fit)

  for i, note in notes key i {
    <ChartNote
      spot={spots[i]}
      class={if note.side is some(side) { side.name } else { "extrapolated" }}
    >
      <strong>{note.title}</strong>
      <Phrase terms={note.terms}>
        view number(figure) { <Number figure={figure}/> }
      </Phrase>
    </ChartNote>
  }
}
