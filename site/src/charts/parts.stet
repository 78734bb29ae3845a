// What the two charts have in common.
import ../rules/geometry { Point }
import ../rules/printing { precise }
import ../state/layout
import ./scale { Scale }

// Both charts have √area along the bottom, and are drawn at one unit to a pixel.
pub fn root_area_scale(high: F64) -> Scale {
  Scale { low: 0.0, high, start: 46.0, end: layout.width - 10.0 }
}

// The scale's values are √areas to this `power`.
pub view RootAreaAxis(across: Scale, y: F64, power: F64 = 1.0) {
  <g class="axis across">
    <line x1={across.start} x2={across.end} y1={y} y2={y}/>
    for i, tick in across.ticks(power: power) key i {
      x = across.at(tick.pow(power))
      <line x1={x} x2={x} y1={y} y2={y + 5.0}/>
      <text x={x} y={y + 18.0} text-anchor="middle">{precise(tick)}</text>
    }
    <text class="axis-title" x={across.end} y={y + 36.0} text-anchor="end">
      "Square root of area, km{if power == 1.0 { "" } else { ", on an uneven scale" }} →"
    </text>
  </g>
}

// In pixels, the room that a note is allowed, unless it has a long number.
pub const note_width = 190.0

// A note that's laid over a chart, with its bottom left corner at a spot. On a phone, or if it
// has no spot, it goes below.
pub view ChartNote(spot: Point?, children: view(), ...p) {
  left = (spot?.x else 0.0).min_ignoring_nan(layout.width - note_width)
  <p
    class="chart-note"
    class.below={spot is none}
    style.left="{left}px"
    style.top="{spot?.y else 0.0}px"
    ...
  >
    children()
  </p>
}

// Places at which to sample a curve. They're closest together near the vent, where it bends most.
pub fn widening_steps(from: F64, to: F64) -> List<F64> {
  require from > 0.0

  List.filled_by(121, i => from * (to / from).pow(F64(i) / 120.0))
}
