// The thinning plot's axes, and where each contour's dot and label fall on them.
import ../rules/fit { Fit }
import ../rules/geometry { Point, point }
import ../rules/line { Plotted }
import ../rules/segments { Segment }
import ../rules/study { Contour }
import ../rules/working { plot }
import ../state/desk
import ./parts { root_area_scale }
import ./scale { Scale }

pub const top = 52.0
pub const bottom = 410.0

// In pixels, how far a label is below its dot and to the side, and about how wide a letter is.
const label_offset = 22.0
pub const letter_width = 7.0

pub const halo_radius = 13.0

// The axes allow for dropped contours too, so they hold still while the fit changes.
live points = desk.study.contours.map(plot)
pub live grid = root_area_scale(1.3 * (@points.map(it => it.x).max() else 1.0))
pub live across = with_room_for_labels(@grid, desk.study.contours)

pub live up = Scale {
  low: (@points.map(it => it.y).min() else 0.0) - 1.0,
  high: (@points.map(it => it.y).max() else 0.0) + 2.0,
  start: bottom,
  end: top,
}

// Moves zero to the right, until no label sticks out of the grid into the thickness axis's numbers.
fn with_room_for_labels(whole: Scale, contours: [Contour]) -> Scale {
  var start = whole.start
  for contour in contours {
    leftmost = whole.start + label_offset + label_width(contour) / 2.0
    along = plot(contour).x / whole.high
    start = max(start, (leftmost - along * whole.end) / (1.0 - along))
  }

  Scale { ..whole, start: start.ceil() }
}

pub fn dot_spot(contour: Contour) -> Point {
  point(@across.at(plot(contour).x), @up.at(plot(contour).y))
}

// The middle of the label's baseline.
pub fn label_spot(contour: Contour, fit: read Fit?) -> Point {
  (dot, x) = (dot_spot(contour), plot(contour).x)
  is_rising = match fit {
    some(:segments(_)) | none =>
      segment_of(fit, plot(contour)) is some(own) and own.line.thinning < 0.0
    some(curve) => curve.y_at(1.01 * x) > curve.y_at(x)
  }

  point(
    if is_rising { dot.x + label_offset } else { dot.x - label_offset },
    min(dot.y + label_offset, bottom - 3.0),
  )
}

pub fn label_width(contour: Contour) -> F64 { F64(contour.name().char_count()) * letter_width }

// A contour on the break is drawn as the outer segment's, unless the inner one has only one other.
pub fn segment_of(fit: read Fit?, dot: Plotted) -> Segment? {
  some(:segments(segments)) = fit else return none
  owners = segments.list().filter(it => it.own.points.has(dot))
  if segments.innermost().own.points.size == 2 { owners.first() } else { owners.last() }
}
