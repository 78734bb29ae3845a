import ./geometry { point }
import ./helpers { study_of }
import ./outline { Outline }
import ./study { Extent, Reading }

fn ring_at(east: F64, radius: F64) -> Extent {
  :drawn(Outline.through([
    point(east + radius, 0.0),
    point(east, radius),
    point(east - radius, 0.0),
    point(east, -radius),
  ]))
}

test "a reading strays if it's too thin to be inside, or too deep to be outside" {
  rows = [(1.0, 6.0), (1.0, 5.0), (1.0, 4.0), (9.0, 6.0), (9.0, 5.0), (9.0, 4.0)]
  var study = Study {
    readings: rows.map(((east, depth)) => Reading { site: "A", place: point(east, 0.5), depth }),
  }

  study.add(5.0, ring_at(0.0, 4.0))
  study.add(2.0, :pasted(400.0))
  expect strays(study, study.contours[0]) == [2, 3]
  expect strays(study, study.contours[1]) is none
}

test "a contour is compared with the kept one inside it" {
  var study = study_of([(9.0, 10.0), (4.0, 20.0), (4.0, 30.0)])
  expect [1, 2, 3].map(id => doubt_about(study, id)) == [none, none, :no_thinner]
  study.set_dropped(2, true)
  expect doubt_about(study, 3) is none
}

test "a contour that cuts through a smaller one is doubted" {
  var study = Study {}
  study.add(9.0, ring_at(0.0, 2.0))
  study.add(5.0, ring_at(0.0, 4.0))
  study.add(2.0, ring_at(3.0, 6.0))
  expect [2, 3].map(id => doubt_about(study, id)) == [none, :not_nested]
}
