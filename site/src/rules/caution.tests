import ./geometry { polar }
import ./helpers { study_of }
import ./outline { Outline }
import ./study { FitKind }
import ./variants { trials }

test "each ring is as deep as its inner contour at most, and as its outer one at least" {
  study = with_dropped(study_of([(1.0, 441.0), (7.0, 420.0), (10.0, 1.0), (9.0, 400.0)]), 2, true)
  expect Bound.most.cubic_metres(study) == (399 * 10 + 41 * 9) * 10_000
  expect Bound.least.cubic_metres(study) == (399 * 9 + 41 * 1) * 10_000
}

test "a portion that equals the bounds in whole cubic metres has no caution" {
  // The ring can hold from 10.2 to 10.4 m³, or from 9.6 to 9.8.
  (inner, outer) = each((1.04, 1.02), (0.98, 0.96))
  working = work_out(study_of([(inner, 0.001), (outer, 0.002)]))
  expect Bound.all.map(it => it.cubic_metres(working.study)) == [10, 10]
  expect working.portions()?.measured == 10 and caution_about(working) is none
}

test "the thickest and widest contours that are accepted still have bounds" {
  study = study_of([(100_000.0, 0.001), (0.001, 510_000_000.0)])
  expect F64(Bound.most.cubic_metres(study)).is_near(5.1e17, 1e7)
}

type Place = round_the_vent | far_away | pasted
type Fall = Int where 0 <= it <= 5

test "each trial has the caution that making its change would give" (
  steps: [(Place, Fall); 6],
  fit_kind: FitKind,
) {
  var study = Study { fit_kind }, cm = 500.0
  for i, (place, fall) in steps {
    centre = polar(if place == :far_away { 500.0 } else { 0.0 }, 0.0)
    outline = Outline.through(List.filled_by(4, k => centre + polar(2.0.powi(i), F64(k) * 1.57)))
    cm /= 1.0 + F64(fall)
    study.add(cm, if place == :pasted { :pasted(outline.area) } else { :drawn(outline) })
  }

  tried = trials(work_out(study))
  cautions = cautions_about(tried)
  for trial in tried {
    expect cautions.get(trial.basis) == caution_about(trial.working)
  }
}
