import ./geometry { point }

fn ring(radius: F64, count: Size) -> List<Point> {
  List.filled_by(count, i => {
    angle = (360.0 * F64(i) / F64(count)).to_radians()
    point(radius * angle.cos(), radius * angle.sin())
  })
}

test "twelve points round a circle give its area to half a percent" {
  // Straight lines between them would enclose only 300 km².
  expect Outline.through(ring(10.0, 12)).area.is_near(314.159, 1.5)
}

test "the line passes through every handle" {
  outline = Outline.through(ring(3.0, 5))
  expect outline.handles.all(handle => outline.boundary.has(handle))
}

test "a line with no single area is refused" {
  expect Outline.through(ring(3.0, 2)) fails :too_few_points
  expect Outline.through([point(0.1, 0.3), point(0.2, 0.6), point(0.7, 2.1)]) fails :no_area
  expect Outline.through(ring(0.0, 4)) fails :no_area
  figure_of_eight = [point(0.0, 0.0), point(2.0, 2.0), point(2.0, 0.0), point(0.0, 2.0)]
  expect Outline.through(figure_of_eight) fails :crosses_itself
}

test "a handle can be pulled outward, but not through the far side" {
  outline = Outline.through(ring(10.0, 8))
  expect outline.with_handle_at(0, point(14.0, 0.0)).area > outline.area
  expect outline.with_handle_at(0, point(-20.0, 1.0)) fails :crosses_itself
}

test "a saved outline comes back the same" {
  outline = Outline.through(ring(7.0, 9))
  expect Outline.from_stand_in(outline.stand_in()) == outline
}

test "a line that crosses itself at one of its own points is refused" {
  twice_round = (ring(2.0, 3) + ring(2.0, 3)).reversed()
  expect Outline.through(each(looped, twice_round)) fails :crosses_itself
}

test "a saved line still opens even if it crosses itself at one of its own points" {
  expect Outline.from_stand_in(looped)?.handles == looped
}

const looped = on_grid([(2, 1), (3, 1), (1, 0), (1, 3), (4, 4), (3, 1)])

fn on_grid(spots: [(Int, Int)]) -> List<Point> { spots.map(((x, y)) => point(F64(x), F64(y))) }

// So small a grid makes it common for a line to meet itself exactly.
type Step = Int where 0 <= it <= 4
type Spots = List<(Step, Step)> where 3 <= it.size <= 5

// Going east, such a line is met heading north and south by turns, and always the same way first.
test "a line that's taken goes once round its ground" (spots: Spots) {
  drawn = on_grid(spots.map(((x, y)) => (Int(x), Int(y))))
  for last in on_grid(List.filled_by(25, i => (i % 5, i / 5))) {
    boundary = (Outline.through(drawn + [last]) catch _ { continue }).boundary
    var first_headings = Set<Bool>()
    for row in 0..60 {
      headings = headings_across(boundary, F64(row) / 10.0 - 1.0027)
      for i in 1..headings.size { expect headings[i] != headings[i - 1] }
      if headings.first() is some(first) { first_headings.add(first) }
    }

    expect first_headings.size == 1
  }
}

// Whether each edge that crosses this parallel heads north, from west to east.
fn headings_across(boundary: [Point], y: F64) -> List<Bool> {
  var crossings = List<(F64, Bool)>()
  for i, a in boundary {
    b = corner(boundary, i + 1)
    if (a.y > y) != (b.y > y) {
      crossings.push((a.mix(b, (y - a.y) / (b.y - a.y)).x, b.y > y))
    }
  }

  crossings.sorted_by(it => it.0).map(it => it.1)
}
