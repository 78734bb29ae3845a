import random
import ./geometry { point, polar }
import ./strokes { Shape, Stroke, any_stroke, enclosed }

// A pixel is a km here. This is none if the stroke leaves the line open.
fn traced(stroke: [Point]) -> Outline? {
  outline_along(with_straight_sides(try closing_part([], stroke, 1.0), 1.0), 1.0)
}

fn expect_area(stroke: [Point], right: F64, within: F64 = 0.03) {
  outline = traced(stroke) else panic("it didn't close")
  expect outline.area.is_near(right, within * right)
}

// Places about `step` pixels apart, over this many laps.
fn steady(stroke: Stroke, step: F64, laps: F64 = 1.0) -> List<Point> {
  fine = List.filled_by(2001, i => stroke.at(laps * F64(i) / 2000.0))
  spaced(fine[..2000], step).map(it => fine[it]) + [fine[2000]]
}

// A mouse gives whole pixels, and a hand shakes.
fn shaky(spots: [Point], seed: Int) -> List<Point> {
  var rng = random.new(seed), shake = point(0.0, 0.0), moved = List<Point>()
  for spot in spots {
    shake = shake.scale(0.6) + point(rng.normal(), rng.normal()).scale(0.5)
    moved.push((spot + shake).map(it => it.round()))
  }

  moved
}

type Step = Int where 1 <= it <= 8

test "a stroke that ends where it began has its area" (shape: Shape, seed: u32, step: Step) {
  set_time_limit(120s)
  spots = steady(any_stroke(shape, seed, longest: 400.0), F64(step))
  expect_area(spots, enclosed(spots))
}

test "a stroke from a shaky hand has the area that it encloses" (
  shape: Shape,
  seed: u32,
  step: Step,
) {
  set_time_limit(120s)
  spots = shaky(steady(any_stroke(shape, seed, longest: 400.0), F64(step)), seed)
  expect_area(spots + spots[..1], enclosed(spots))
}

test "a stroke that's 20 px across each way has the area that it encloses" (
  shape: Shape,
  seed: u32,
) {
  if shape == :peanut { return }
  stroke = Stroke { ..any_stroke(shape, seed, longest: 60.0), length: 20.0, width: 20.0 }
  spots = steady(stroke, 1.0).map(it => it.map(px => px.round()))
  expect_area(spots, enclosed(spots))
}

test "a stroke that stops short or overshoots closes" (shape: Shape, seed: u32, more: u8) {
  set_time_limit(120s)
  stroke = any_stroke(shape, seed, longest: 400.0)
  (once, twice) = (steady(stroke, 2.0), steady(stroke, 2.0, laps: 1.9))
  expect_area(twice[..min(once.size + Int(more), twice.size)], enclosed(once))

  short = once[..once.find_last_where(it => distance(it, once[0]) > 10.0) else 0]
  expect_area(short, enclosed(short))
}

test "a stroke that drifts to either side of its start still closes" (shape: Shape, seed: u32) {
  set_time_limit(120s)
  expect_drift_closes(shape, seed)
}

fn expect_drift_closes(shape: Shape, seed: Int) {
  stroke = any_stroke(shape, seed, longest: 400.0)
  spots = steady(stroke, 3.0, laps: 1.0 + F64(seed % 3) / 20.0)
  drift = polar(7.0, F64(seed))
  drifting = List.filled_by(spots.size, i => spots[i] + drift.scale(F64(i) / F64(spots.size)))

  // Ends that don't meet leave some doubt about what's enclosed.
  lap = min(steady(stroke, 3.0).size, drifting.size)
  expect_area(drifting, enclosed(drifting[..lap]), within: 0.1)
}

const narrow = Stroke {
  shape: :ellipse,
  length: 200.0,
  width: 20.0,
  tilt: 0.0,
  start: 0.25,
  way: 1.0,
}

test "a narrow stroke that stops on its far side is left open, and can be carried on" {
  spots = narrow.spots(200)
  lifted = each(95, 100, 105, 120, 160)
  expect traced(spots[..lifted]) is none
  rest = closing_part(spots[..lifted], spots[lifted..], 1.0) else panic("it didn't close")
  expect outline_along(spots[..lifted] + rest, 1.0).area.is_near(enclosed(spots), 60.0)
}

test "a quick stroke keeps its corners" {
  corners = each(
    [(0.0, 0.0), (200.0, 0.0), (200.0, 20.0), (0.0, 20.0)],
    [(90.0, 0.0), (200.0, 0.0), (200.0, 150.0), (0.0, 150.0), (0.0, 0.0)],
    [(0.0, 0.0), (300.0, -10.0), (290.0, 12.0), (280.0, 12.0)],
  )
  spots = corners.map(((x, y)) => point(x, y))
  expect_area(spots + spots[..1], enclosed(spots))
}

test "ends that cross at a tip are trimmed" {
  fish = [point(-20.0, 8.0), point(100.0, -40.0), point(100.0, 40.0), point(-20.0, -8.0)]
  expect_area(with_straight_sides(fish, 1.0), 4000.0)
}

test "a sharp tip closes when its ends cross far back, or a shaky hand leaves a spur there" {
  for seed in [55, 72, 256] { expect_drift_closes(:plume, seed) }
  spots = shaky(steady(any_stroke(:plume, 152, longest: 400.0), 1.0), 152)
  expect_area(spots + spots[..1], enclosed(spots))
}

test "a curl or a step back is passed over, but a figure of eight is refused" {
  spots = Stroke { ..narrow, width: 120.0 }.spots(200)
  curl = List.filled_by(12, i => spots[40] + polar(4.0, F64(i) / 2.0) - point(4.0, 0.0))
  expect_area(spots[..40] + curl + spots[41..90] + spots[85..89].reversed() + spots[86..], 18850.0)

  eight = List.filled_by(101, i => {
    angle = (3.6 * F64(i)).to_radians()
    point(100.0 * angle.cos(), 40.0 * (2.0 * angle).sin())
  })

  expect traced(eight) fails :crosses_itself
}

test "a stroke is refused if it's under 5 px wide on average, and otherwise has its area" {
  for (length, width) in [(9.0, 9.0), (5.0, 5.0), (200.0, 6.0), (300.0, 1.0), (100.0, 0.0)] {
    expect traced(Stroke { ..narrow, length, width }.spots(200)) fails :too_narrow
  }

  for (length, width) in [(11.0, 11.0), (200.0, 7.0)] {
    spots = Stroke { ..narrow, length, width }.spots(200)
    expect_area(spots, enclosed(spots))
  }
}

test "a round contour has few enough points to reshape" {
  spots = shaky(steady(Stroke { ..narrow, width: 200.0 }, 2.0), 1)
  expect (traced(spots)?.handles.size else 0) is 17..=30
}

test "any scribble is refused, left open or made into a contour that can be saved" (
  spots: List<(u8, u8)>,
) {
  stroke = [point(9.0, 99.0)] + spots.map(((x, y)) => point(F64(x), F64(y))) + [point(9.0, 99.0)]
  outline = (traced(stroke) catch _ { return }) else return
  expect Outline.from_stand_in(outline.stand_in()) == outline
}
