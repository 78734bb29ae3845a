import ./helpers { study_of }

test "contours are listed outward, however they were entered" {
  study = study_of([(1.0, 900.0), (20.0, 9.0), (5.0, 100.0)])
  expect study.outward().map(it => it.id) == [2, 3, 1]
}

test "a dropped contour stays in the study, but isn't kept" {
  var study = study_of([(20.0, 9.0), (5.0, 100.0)])
  study.set_dropped(1, true)
  expect study.contours.size == 2
  expect study.kept().map(it => it.id) == [2]
}

test "a change touches only the contour that it names" {
  var study = study_of([(20.0, 9.0), (5.0, 100.0), (1.0, 900.0)])
  study.set_thickness(1, 30.0)
  study.set_extent(2, :pasted(120.0))
  study.remove(3)
  expect study == study_of([(30.0, 9.0), (5.0, 120.0)])
}
