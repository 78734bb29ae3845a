import ../rules/working { work_out }

test "April's segments cross between their contours" {
  expect work_out(april_study).fit?.joint()?.placement == :at_crossing
  expect april_study.contour(6)?.thickness == 2.0
}

test "most of the gale's ash is beyond its contours, as its story says" {
  portions = work_out(gale_study).portions() else panic("no volume")
  expect 2 * portions.distant > portions.total()
}

test "the areas that were phoned in give a volume only once the slip is mended" {
  var study = copy phoned_in_study
  expect work_out(study).outcome == :refused(:does_not_thin)
  study.set_thickness(6, 0.7)
  expect work_out(study).outcome is :volume(_)
}
