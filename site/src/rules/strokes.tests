// Strokes for the tests to trace, in screen pixels.
import math
import random
import ./geometry { Point, point }

pub type Shape = ellipse | plume | box | crescent | peanut

// The shape is `length` long, and `width` across where it's widest, or at a peanut's waist.
pub data Stroke { shape: Shape, length: F64, width: F64, tilt: F64, start: F64, way: F64 }

// From 20 px across, at any tilt, from anywhere on its line and either way round.
pub fn any_stroke(shape: Shape, seed: Int, longest: F64) -> Stroke {
  var rng = random.new(seed)
  length = 60.0 + (longest - 60.0) * rng.float()
  Stroke {
    shape,
    length,
    width: 20.0 + (length / 3.0 - 20.0) * rng.float().pow(4.0),
    tilt: math.tau * rng.float(),
    start: if rng.chance(0.4) { F64(rng.below(4)) / 4.0 } else { rng.float() },
    way: if rng.chance(0.5) { 1.0 } else { -1.0 },
  }
}

// Where the pointer is after this many laps, from the shape's middle.
pub fn Stroke.at(self, laps: F64) -> Point {
  angle = math.tau * (@start + @way * laps)
  (x, y) = (angle.cos(), angle.sin())
  across = match @shape {
    :ellipse => y
    :plume => 1.3 * y * ((1.0 + x) / 2.0).sqrt()
    :box => (4.0 * y).clamp(-1.0, 1.0)
    :crescent => y + (x * x - 0.5) * 0.4 * @length / @width
    :peanut => y * (1.0 + 4.0 * x * x)
  }

  along = if @shape == :box { (1.1 * x).clamp(-1.0, 1.0) } else { x }
  point(along * @length / 2.0, across * @width / 2.0).rotate(geometry.polar(1.0, @tilt))
}

// Once round, ending where it began.
pub fn Stroke.spots(self, moves: Size) -> List<Point> {
  List.filled_by(moves + 1, i => @at(F64(i) / F64(moves)))
}

// What a stroke or a drawn path encloses. It goes by trapezoids, so as not to share the page's sum.
pub fn enclosed(spots: [Point]) -> F64 {
  var sum = 0.0
  for i, here in spots {
    next = spots[(i + 1) % spots.size]
    sum += (next.x - here.x) * (next.y + here.y) / 2.0
  }

  sum.abs()
}
