// Turning the strokes that she traces into a contour. Places are on the ground, but a hand is as
// steady as the screen is fine, so each function takes `pixel`, which is one screen pixel in km.
// The constants' lengths are in pixels.
import ./geometry { Point, corner, distance, distance_to_edge, perimeter, shoelace }
import ./outline { Flaw, Outline, smooth_loop, steps_between_handles }

// A stroke leaves a point every so often, and more where its shape needs them.
pub const spacing = 34.0

// A smaller move adds nothing to a line. It's just under a pixel, so that rounding never loses a
// move of a whole one.
pub const least_step = 0.9

// A place that's this near the line meets it. It's under `least_step`, or every step would.
const touching = 0.6

// A hand seldom comes back exactly to where it began, and may run on past there.
const closing_reach = 24.0
const overshoot_reach = 2.0 * closing_reach

// A stroke that stops this close to its start has landed on it, and not overshot.
const landing_reach = 2.0

// How far an overshoot strays is measured only at places this far apart, which is much quicker.
const probe_spacing = 8.0

// The way that she was heading is taken over this length, since one step's is mostly shake.
const heading_length = 6.0

// A line's length is measured in steps of this, which leave out the shake.
const measuring_step = 3.0

// A straight side is filled in with places this far apart.
const filling_step = 2.0

// A line that's any narrower is refused.
const least_mean_width = 5.0

// How closely the contour follows the line. Each is tried in turn, until it has the line's area.
const tolerances = [2.0, 1.0, 0.5, 0.25, 0.1]

// A sharper turn than this is a corner.
const gentlest_corner = 35.0.to_radians()

// A small stroke is always near its start. It has come back only if it misses by less than this
// share of the farthest that it went.
const most_left_open = 0.75

// These are shares of the area. Together they're within the 3% that README.md promises.
const most_lost_in_slips = 0.015
const most_lost_in_smoothing = 0.01

// Joining ends that cross is taken to make up loops of no more than this share of the area.
const most_made_up = 0.25

// The stroke up to where it closes the line, or none if it leaves the line open. `earlier` is what
// she drew before it. A narrow contour passes its start on the far side too, so this can only be
// told once the stroke is over.
pub fn closing_part(earlier: [Point], stroke: [Point], pixel: F64) -> List<Point>? {
  line = earlier + stroke
  edge = try closing_edge(line, earlier.size, pixel)
  (start, from, to) = (line[0], line[edge], line[edge + 1])
  overshoots = (to - start).dot(to - from) > 0.0 and distance(start, to) > landing_reach * pixel
  end = if overshoots { edge + 1 } else { edge + 2 }

  // If it stopped a whole width to one side of its start, she's only halfway round.
  behind = line[..=edge].last_where(it => distance(it, to) > heading_length * pixel) else from
  aside = (to - behind).normalize_or_zero().cross(start - to).abs()
  gap = min(aside, distance_to_edge(start, from, to))
  if gap > least_mean_width * pixel and is_narrower(line[..end], gap) { return none }
  line[earlier.size..end].list()
}

// A closed line's mean width is twice its area over its length.
fn is_narrower(line: [Point], width: F64) -> Bool { shoelace(line) < width * perimeter(line) }

// The edge, from `first` on, at which closing the line makes up and throws away the least. What it
// makes up is the gap to the start, and what it throws away is any overshoot that leaves the line.
fn closing_edge(line: [Point], first: Size, pixel: F64) -> Size? {
  probes = spaced(line, probe_spacing * pixel) + [line.size - 1]
  var off_line = probes.map(it => distance(line[it], line[0]))
  var farthest = 0.0, found = List<(Size, F64)>()
  for edge in 0..line.size - 1 {
    (from, to) = (line[edge], line[edge + 1])
    farthest = max(farthest, distance(from, line[0]))
    var overshoot = 0.0
    for i, probe in probes {
      if probe <= edge { continue }
      off_line[i] = min(off_line[i], distance_to_edge(line[probe], from, to))
      overshoot = max(overshoot, off_line[i])
    }

    gap = distance_to_edge(line[0], from, to)
    is_near = gap < closing_reach * pixel and overshoot < overshoot_reach * pixel
    has_come_back = gap + overshoot < most_left_open * farthest
    if edge >= first and is_near and has_come_back { found.push((edge, gap + overshoot)) }
  }

  found.min_by(it => it.1)?.0
}

// A quick stroke is reported only here and there, and is taken to curve between those places. This
// fills in the stretches that meet at a corner, to keep them straight.
pub fn with_straight_sides(stroke: [Point], pixel: F64) -> List<Point> {
  var filled = stroke[..min(stroke.size, 1)].list()
  for i in 1..stroke.size {
    (from, to) = (stroke[i - 1], stroke[i])
    if is_corner(stroke, i - 1) or is_corner(stroke, i) {
      steps =
        (distance(from, to) / (filling_step * pixel)).to_int() else panic("a stroke is on the map")
      for step in 1..steps { filled.push(from.mix(to, F64(step) / F64(steps))) }
    }

    filled.push(to)
  }

  filled
}

fn is_corner(stroke: [Point], index: Int) -> Bool {
  if index == 0 or index == stroke.size - 1 { return false }
  (coming, going) = (stroke[index] - stroke[index - 1], stroke[index + 1] - stroke[index])
  coming.dot(going) < gentlest_corner.cos() * coming.length() * going.length()
}

// The positions of the line's first place, and of each that's `apart` from the last one taken.
pub fn spaced(line: [Point], apart: F64) -> List<Size> {
  var taken = List<Size>()
  for i, place in line {
    if taken.last() is some(last) and distance(place, line[last]) < apart { continue }
    taken.push(i)
  }

  taken
}

// The contour that follows a traced line, and has its area.
pub fn outline_along(line: [Point], pixel: F64) -> Outline fails Flaw {
  ring = main_loop(spaced(line, least_step * pixel).map(it => line[it]), pixel)
  enclosed = shoelace(smooth_loop(ring))

  // The fewer its handles, the easier a contour is to reshape.
  var chosen = spaced(ring, spacing * pixel)
    .filter(it => it == 0 or distance(ring[it], ring[0]) > spacing / 2.0 * pixel)
  for tolerance in tolerances {
    add_handles(edit chosen, ring, tolerance * pixel)
    handles = without_knots(chosen.map(it => ring[it]))
    lost = (shoelace(smooth_loop(handles)) - enclosed).abs()
    if lost > most_lost_in_smoothing * enclosed { continue }
    return Outline.through(handles) catch flaw {
      if flaw == :crosses_itself { continue }
      fail flaw
    }
  }

  fail Flaw.too_narrow
}

// The line without the little loops that a hand makes by accident.
fn main_loop(line: [Point], pixel: F64) -> List<Point> fails Flaw {
  loops = loops_of(line, pixel)
  areas = loops.map(it => shoelace(it) / 2.0)

  // A shaky hand makes a line longer, but no narrower.
  length = perimeter(spaced(line, measuring_step * pixel).map(it => line[it]))
  if 2.0 * areas.sum() <= least_mean_width * pixel * length { fail Flaw.too_narrow }
  main = List.filled_by(loops.size, i => i).max_by(it => areas[it]) else panic("a line has a loop")

  // If the two ends cross and don't meet, joining them makes loops that she never drew. Those are
  // narrower than the gap between the ends.
  gap = min(distance(line[0], line[line.size - 1]), closing_reach * pixel)
  made_up = loops[main + 1..].filter(it => is_narrower(it, gap)).sum(it => shoelace(it) / 2.0)
  slips = areas.sum() - areas[main] - min(made_up, most_made_up * areas[main])
  if slips > most_lost_in_slips * areas[main] { fail Flaw.crosses_itself }
  loops[main]
}

// Cuts a closed line wherever it meets itself. The loops are in the order in which it ends them.
fn loops_of(line: [Point], pixel: F64) -> List<List<Point>> {
  var loops = List<List<Point>>(), rest = List<Point>()
  for place in line + line[..1] {
    for i in reverse 0..max(rest.size - 2, 0) {
      (from, to) = (rest[i], rest[i + 1])
      meeting = if distance_to_edge(place, from, to) < touching * pixel {
        place
      } else {
        geometry.crossing(from, to, rest[rest.size - 1], place) else continue
      }

      loops.push(rest[i + 1..] + [meeting])
      rest.truncate(i + 1)
      rest.push(meeting)
    }

    if rest.last() != place { rest.push(place) }
  }

  loops + [rest]
}

// Adds positions in `ring` until the smooth line through them is within `tolerance` of all of it.
fn add_handles(edit chosen: List<Size>, ring: [Point], tolerance: F64) {
  loop {
    curve = smooth_loop(chosen.map(it => ring[it]))
    var more = List<Size>()
    for span, from in chosen {
      to = chosen.get(span + 1) else ring.size
      between = List.filled_by(to - from - 1, i => from + 1 + i)
      worst = between.max_by(it => off_span(ring[it], curve, span)) else continue
      if off_span(ring[worst], curve, span) > tolerance { more.push(worst) }
    }

    if more.is_empty() { return }
    chosen = (chosen + more).sorted()
  }
}

// At a very sharp tip, the smooth line can swing across itself. This blunts each such tip.
fn without_knots(take handles: List<Point>) -> List<Point> {
  for tip in reverse 0..handles.size {
    // The four spans round a tip have to leave some of the line out.
    if handles.size <= 5 { break }

    // These seven handles settle the two spans on each side of it.
    curve = smooth_loop(List.filled_by(7, i => corner(handles, tip + i - 3)))
    if has_knot(curve[steps_between_handles..=5 * steps_between_handles]) { handles.remove(tip) }
  }

  handles
}

fn has_knot(curve: [Point]) -> Bool {
  middle = curve.size / 2
  any i in 0..middle {
    any j in max(i + 2, middle)..curve.size - 1 {
      geometry.crossing(curve[i], curve[i + 1], curve[j], curve[j + 1]) is not none
    }
  }
}

// How far a place is from the part of the curve that runs from one handle to the next.
fn off_span(place: Point, curve: [Point], span: Size) -> F64 {
  first = span * steps_between_handles
  var least = distance(place, curve[first])
  for i in first..first + steps_between_handles {
    least = min(least, distance_to_edge(place, curve[i], corner(curve, i + 1)))
  }

  least
}
