import ../rules/helpers { study_of }
import ../rules/outline { Outline }
import ../rules/study { Reading }

fn is_shown(frame: Frame, place: Point) -> Bool {
  spot = frame.spot(place)
  0.0 <= spot.x <= width and 0.0 <= spot.y <= height
}

test "north is up, and a spot leads back to its place" {
  frame = Frame.between(point(-17.0, -26.25), point(67.0, 26.25))
  expect frame.spot(point(3.0, 10.0)) == point(200.0, 162.5)
  expect frame.place_at(200.0, 162.5) == point(3.0, 10.0)
}

test "every reading is on the map" (places: List<(i16, i16)>) {
  readings = places.map(((x, y)) => Reading { site: "A", place: point(F64(x), F64(y)), depth: 1.0 })
  frame = Frame.around(Study { readings })
  expect is_shown(frame, vent) and readings.all(it => is_shown(frame, it.place))
}

test "a pasted contour's circle has its area, and fits" {
  study = study_of([(1.0, 5000.0)])
  circle = boundary_of(study.contours[0])
  expect (geometry.shoelace(circle) / 2.0).is_near(5000.0, 5.0)
  expect circle.all(it => is_shown(Frame.around(study), it))
}

test "drawing a contour doesn't move the map" {
  var study = Study {}
  study.add(1.0, :drawn(Outline.through([point(-5.0, 0.0), point(38.0, 24.0), point(30.0, -20.0)])))
  expect Frame.around(study) == Frame.around(Study {})
}
