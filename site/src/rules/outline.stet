// The smooth, closed line of a contour that's drawn on the map.
import ./geometry { Point, corner, distance }
import ./units { Area }

pub const steps_between_handles = 8

// The map draws the same `boundary` that the area is measured from. `Outline.through` refuses a
// line that crosses itself, which would cancel one loop's area against another's.
pub type Outline {
  pub readonly handles: List<Point>,
  pub readonly boundary: List<Point>,
  pub readonly area: Area,
}

pub table Flaw   | message: Str {
  too_few_points | "A contour needs at least three points."
  crosses_itself | "That line crosses itself, so it has no single area."
  no_area        | "That line doesn’t enclose an area that can be measured."
  too_narrow     | "That line is too small or narrow to follow. Zoom in, and trace it again."
}

pub fn Outline.through(handles: [Point]) -> Outline fails Flaw {
  outline = measure(handles)
  if geometry.touches_itself(outline.boundary) { fail Flaw.crosses_itself }
  outline
}

fn measure(handles: [Point]) -> Outline fails Flaw {
  if handles.size < 3 { fail Flaw.too_few_points }
  boundary = smooth_loop(handles)
  if geometry.crosses_itself(boundary) { fail Flaw.crosses_itself }
  area = Area.of(geometry.shoelace(boundary) / 2.0) else fail Flaw.no_area
  Outline { handles, boundary, area }
}

pub fn Outline.with_handle_at(self, index: Int, place: Point) -> Outline fails Flaw {
  var handles = copy @handles
  handles[index] = place
  Outline.through(handles)
}

pub fn Outline.encloses(self, place: Point) -> Bool { geometry.encloses(@boundary, place) }

// Only the handles are saved. A saved line may touch itself, and refusing it here would make all
// of her work unreadable.
pub Outline is StandIn {
  fn stand_in(self) -> List<Point> { @handles }

  fn from_stand_in(take handles: List<Point>) -> Outline? {
    measure(handles) catch _ { return none }
  }
}

// Joins the handles with cubic Bézier curves, and returns those as a polygon of short edges.
pub fn smooth_loop(handles: [Point]) -> List<Point> {
  var boundary = List<Point>()
  for i, start in handles {
    end = corner(handles, i + 1)

    // Scaling by this span's own length stops a short span beside a long one from making a loop.
    reach = distance(start, end) / 3.0
    leaving = start + heading(handles, i).scale(reach)
    arriving = end - heading(handles, i + 1).scale(reach)
    for step in 0..steps_between_handles {
      boundary.push(bezier(start, leaving, arriving, end, F64(step) / F64(steps_between_handles)))
    }
  }

  boundary
}

fn heading(handles: [Point], index: Int) -> Point {
  (corner(handles, index + 1) - corner(handles, index - 1)).normalize_or_zero()
}

fn bezier(a: Point, b: Point, c: Point, d: Point, t: F64) -> Point {
  (ab, bc, cd) = (a.mix(b, t), b.mix(c, t), c.mix(d, t))
  ab.mix(bc, t).mix(bc.mix(cd, t), t)
}
