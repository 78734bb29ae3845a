import ../rules/working { with_dropped, work_out }

test "April's segments cross between their contours" {
  expect work_out(april_study).segments()?.joint()?.placement == :at_crossing
  expect april_study.contour(6)?.thickness == 2.0
}

test "most of the gale's ash is beyond its contours, as its story says" {
  portions = work_out(gale_study).portions() else panic("no volume")
  expect 2 * portions.distant > portions.total()
}

test "the areas that were phoned in give a volume only once the slip is mended" {
  var study = copy phoned_in_study
  expect work_out(study).outcome == :refused(:does_not_thin)
  study.set_thickness(6, 0.7)
  expect work_out(study).outcome is :volume(_)
}

test "April's ash doesn't leap at the break when its 3 cm contour is dropped" {
  working = work_out(with_dropped(april_study, 5, true))
  expect working.cubic_metres() == 152_944_665
  expect working.segments()?.joint()?.x.round_to(1) == 16.7
}
