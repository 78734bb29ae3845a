import ./helpers { bent, mended, study_of }
import ./units { TypedLimit }

fn bases(study: Study) -> List<Basis> { trials(work_out(study)).map(it => it.basis) }

test "each kept contour is left out once, and then every other fit is tried" {
  expect bases(with_dropped(study_of(bent[..5]), 2, true)) == [
    :current, :without(1), :without(3), :without(4), :without(5), :fitted(:one_segment),
    :fitted(:power_law), :fitted(:weibull),
  ]
}

test "with four areas, each fit has a trial of all three others" {
  method = Method.all[each(0..4)]
  expect bases(study_of(bent, method: method))[7..]
    == Method.all.filter(it => it != method).map(it => Basis.fitted(it))
}

test "with three areas, there's only one row for a straight fit" {
  (method, first, second) = each(
    (Method.one_segment, Method.power_law, Method.weibull),
    (Method.two_segments, Method.power_law, Method.weibull),
    (Method.power_law, Method.one_segment, Method.weibull),
    (Method.weibull, Method.one_segment, Method.power_law),
  )
  expect bases(study_of(bent[..3], method: method))[4..] == [:fitted(first), :fitted(second)]
}

test "a trial with no volume isn't taken for the smallest" {
  expect extremes(trials(work_out(study_of(bent[..2]))))
    == (Basis.current, Basis.fitted(:power_law))
  expect extremes(trials(work_out(Study {}))) is none
}

test "a trial gives exactly what making its change would give" (
  method: Method,
  near: TypedLimit?,
  far: TypedLimit?,
) {
  study = Study {
    ..study_of(mended, method: method),
    chosen_break: 9.0,
    near_limit: near,
    far_limit: far,
  }

  for trial in trials(work_out(study)) {
    var changed = copy study
    if trial.basis is :without(id) { changed.set_dropped(id, true) }
    if trial.basis is :fitted(other) { changed.method = other }
    expect trial.working == work_out(changed)
  }
}
