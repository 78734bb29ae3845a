import ./geometry { point }

fn ring(radius: F64, count: Size) -> List<Point> {
  List.filled_by(count, i => {
    angle = (360.0 * F64(i) / F64(count)).to_radians()
    point(radius * angle.cos(), radius * angle.sin())
  })
}

test "twelve points round a circle give its area to half a percent" {
  // Straight lines between them would enclose only 300 km².
  expect Outline.through(ring(10.0, 12)).area.is_near(314.159, 1.5)
}

test "the line passes through every handle" {
  outline = Outline.through(ring(3.0, 5))
  expect outline.handles.all(handle => outline.boundary.has(handle))
}

test "a line with no single area is refused" {
  expect Outline.through(ring(3.0, 2)) fails :too_few_points
  expect Outline.through([point(0.1, 0.3), point(0.2, 0.6), point(0.7, 2.1)]) fails :no_area
  expect Outline.through(ring(0.0, 4)) fails :no_area
  figure_of_eight = [point(0.0, 0.0), point(2.0, 2.0), point(2.0, 0.0), point(0.0, 2.0)]
  expect Outline.through(figure_of_eight) fails :crosses_itself
}

test "a handle can be pulled outward, but not through the far side" {
  outline = Outline.through(ring(10.0, 8))
  expect outline.with_handle_at(0, point(14.0, 0.0)).area > outline.area
  expect outline.with_handle_at(0, point(-20.0, 1.0)) fails :crosses_itself
}

test "a saved outline comes back the same" {
  outline = Outline.through(ring(7.0, 9))
  expect Outline.from_stand_in(outline.stand_in()) == outline
}

test "a line that crosses itself at one of its own points is refused" {
  twice_round = (ring(2.0, 3) + ring(2.0, 3)).reversed()
  expect Outline.through(each(looped, twice_round)) fails :crosses_itself
}

const looped = on_grid([(2, 1), (3, 1), (1, 0), (1, 3), (4, 4), (3, 1)])

fn on_grid(spots: [(Int, Int)]) -> List<Point> { spots.map(((x, y)) => point(F64(x), F64(y))) }
