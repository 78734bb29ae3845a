// Where the volume lies. Equal areas under this curve hold equal volumes of ash.
import ../rules/fit { Fit }
import ../rules/geometry { Point, point }
import ../rules/line { Line }
import ../rules/portions { Zone }
import ../state/desk
import ../state/layout
import ../state/selection
import ../views/hatch { Hatch }
import ../views/number { Number }
import ./parts { Annotation, RootAreaAxis, root_area_scale }
import ./scale { Scale }

const top = 104.0
const bottom = 300.0

pub view VolumeChart(fit: Fit) {
  // Under 5% of the distant portion lies beyond this.
  far = fit.outermost().to + 5.0 / fit.outermost().line.thinning
  peak = Zone.all.flat_map(zone => curve_of(fit, zone, far)).map(it => it.y).max() else 1.0
  across = root_area_scale(far)
  up = Scale { low: 0.0, high: peak, start: bottom, end: top }

  <figure class="chart volume-chart">
    <svg
      viewBox="0 0 {layout.width} {bottom + 42.0}"
      role="img"
      aria-label="The volume of ash at each distance"
    >
      <Hatch id="volume-hatch"/>
      <g class="axis">
        <text class="axis-title" y="14">"↑ Ash in each thin ring round the vent"</text>
      </g>
      for zone in Zone.all {
        <path
          class="portion {zone.name}"
          class.lit={selection.is_lit(:portion(zone))}
          d={area_under(curve_of(fit, zone, far), across, up)}
          fill="url(#volume-hatch)"
        />
        middle = balance_point(curve_of(fit, zone, far))
        x = across.at(middle.x)
        <line class="leader" x1={x} x2={x} y1={remark_y(zone) - 18.0} y2={up.at(middle.y)}/>
      }
      <RootAreaAxis across={across} y={bottom}/>
      for contour in desk.current.points key contour.id {
        <circle
          class="contour-mark"
          class.lit={selection.lit_contours.has(contour.id)}
          cx={across.at(contour.x)}
          cy={bottom - 9.0}
          r="3.5"
        />
      }
    </svg>
    for zone in Zone.all {
      x = across.at(balance_point(curve_of(fit, zone, far)).x)
      <Annotation
        spot={point(x + 2.0, remark_y(zone))}
        class="one-line"
        class.extrapolated={zone.is_extrapolated}
      >
        <strong>"{zone.title} "</strong> <Number figure={:share(zone)}/>
      </Annotation>
    }
    <figcaption class="key">
      <span>"Equal areas on this chart hold equal volumes."</span>
      <span>"○ A contour"</span>
      <span><i class="swatch"></i>"Extrapolated"</span>
    </figcaption>
  </figure>
}

// The remarks step down from left to right, so none can cross the next one's leader line.
fn remark_y(zone: Zone) -> F64 { 50.0 + 22.0 * F64(Int(zone)) }

// A point of a curve that has about half of its ash on either side.
fn balance_point(points: [Point]) -> Point {
  var remaining = points.sum(it => it.y) / 2.0
  for candidate in points {
    remaining -= candidate.y
    if remaining <= 0.0 { return candidate }
  }

  points[points.size - 1]
}

fn curve_of(fit: Fit, zone: Zone, far: F64) -> List<Point> {
  match zone {
    :near => curve(fit.innermost().line, 0.0, fit.innermost().from)
    :measured => fit.segments().flat_map(it => curve(it.line, it.from, it.to))
    :distant => curve(fit.outermost().line, fit.outermost().to, far)
  }
}

// A ring's area grows in step with x, so its ash is in proportion to x times its thickness.
fn curve(line: Line, from: F64, to: F64) -> List<Point> {
  List.filled_by(61, i => {
    x = from + (to - from) * F64(i) / 60.0
    point(x, x * line.thickness_at(x))
  })
}

fn area_under(points: [Point], across: Scale, up: Scale) -> Text {
  edges = points.map(it => "L{across.at(it.x)} {up.at(it.y)}").join("")
  (left, right) = (across.at(points[0].x), across.at(points[points.size - 1].x))
  "M{left} {bottom}{edges}L{right} {bottom}Z"
}
