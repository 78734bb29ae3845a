// Where the volume lies. Equal areas under this curve hold equal volumes of ash.
import ../rules/fit { Fit }
import ../rules/geometry { Point, point }
import ../rules/portions { Zone }
import ../state/desk
import ../state/layout
import ../state/selection
import ../views/hatch { Hatch }
import ../views/number { Number }
import ./parts { ChartNote, RootAreaAxis, root_area_scale }
import ./profile { profile_of }
import ./scale { Scale }

const top = 104.0
const bottom = 300.0

pub view VolumeChart(fit: Fit) {
  profile = profile_of(fit)
  peak = profile.shapes.flat_map(it => it.edge).map(it => it.y).max() else 1.0
  across = root_area_scale(profile.far)
  up = Scale { low: 0.0, high: peak, start: bottom, end: top }

  <figure class="chart volume-chart">
    <svg
      viewBox="0 0 {layout.width} {bottom + 42.0}"
      role="img"
      aria-label="The volume of ash at each distance"
    >
      <Hatch id="volume-hatch"/>
      <g class="axis">
        <text class="axis-title" y="14">"↑ Ash in each thin ring round the vent"</text>
      </g>
      for shape in profile.shapes {
        (zone, middle) = (shape.zone, shape.middle)
        <path
          class="portion {zone.name}"
          class.lit={selection.is_lit(:portion(zone))}
          d={area_under(shape.edge, across, up)}
          fill="url(#volume-hatch)"
        />
        x = across.at(middle.x)
        <line class="leader" x1={x} x2={x} y1={note_y(zone) - 18.0} y2={up.at(middle.y)}/>
      }
      <RootAreaAxis across={across} y={bottom} power={profile.power}/>
      for contour in desk.current.points key contour.id {
        <circle
          class="contour-mark"
          class.lit={selection.lit_contours.has(contour.id)}
          cx={across.at(contour.x.pow(profile.power))}
          cy={bottom - 9.0}
          r="3.5"
        />
      }
    </svg>
    for shape in profile.shapes {
      (zone, x) = (shape.zone, across.at(shape.middle.x))
      <ChartNote
        spot={point(x + 2.0, note_y(zone))}
        class="one-line"
        class.extrapolated={zone.is_extrapolated}
      >
        <strong>"{zone.title} "</strong> <Number figure={:share(zone)}/>
      </ChartNote>
    }
    <figcaption class="key">
      <span>"Equal areas on this chart hold equal volumes."</span>
      <span>"○ A contour"</span>
      <span><i class="swatch"></i>"Extrapolated"</span>
      if profile.is_spike_levelled {
        <span>"The spike at the vent is drawn as a block of the same volume."</span>
      }
      if profile.power < 1.0 {
        <span>
          "The spike at the vent isn’t levelled, but spread out by stretching the scale there."
        </span>
      }
      if profile.is_tail_cut { <span>"The ash runs on past the right edge."</span> }
    </figcaption>
  </figure>
}

// The notes step down from left to right, so none can cross the next one's leader line.
fn note_y(zone: Zone) -> F64 { 50.0 + 22.0 * F64(Int(zone)) }

fn area_under(points: [Point], across: Scale, up: Scale) -> Text {
  edges = points.map(it => "L{across.at(it.x)} {up.at(it.y)}").join("")
  (left, right) = (across.at(points[0].x), across.at(points[points.size - 1].x))
  "M{left} {bottom}{edges}L{right} {bottom}Z"
}
