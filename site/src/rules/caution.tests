import ./helpers { study_of }

test "each ring is as deep as its inner contour at most, and as its outer one at least" {
  study = with_dropped(study_of([(1.0, 441.0), (7.0, 420.0), (10.0, 1.0), (9.0, 400.0)]), 2, true)
  expect Limit.most.cubic_metres(study) == (399 * 10 + 41 * 9) * 10_000
  expect Limit.least.cubic_metres(study) == (399 * 9 + 41 * 1) * 10_000
}

test "a portion that equals the limits in whole cubic metres has no caution" {
  // The ring can hold from 10.2 to 10.4 m³, or from 9.6 to 9.8.
  (inner, outer) = each((1.04, 1.02), (0.98, 0.96))
  working = work_out(study_of([(inner, 0.001), (outer, 0.002)]))
  expect Limit.all.map(it => it.cubic_metres(working.study)) == [10, 10]
  expect working.portions()?.measured == 10 and caution_about(working) is none
}

test "the thickest and widest contours that are accepted still have limits" {
  study = study_of([(100_000.0, 0.001), (0.001, 510_000_000.0)])
  expect F64(Limit.most.cubic_metres(study)).is_near(5.1e17, 1e7)
}
