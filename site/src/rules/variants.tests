import ./helpers { bent, mended, study_of }
import ./units { TypedLimit }

fn bases(study: Study) -> List<Basis> { trials(work_out(study)).map(it => it.basis) }

test "each kept contour is left out once, and then every other fit is tried" {
  expect bases(with_dropped(study_of(bent[..5]), 2, true)) == [
    :current, :without(1), :without(3), :without(4), :without(5), :fitted(:one_segment),
    :fitted(:power_law), :fitted(:weibull),
  ]
}

test "with four areas, each fit has a trial of all three others" {
  fit_kind = FitKind.all[each(0..4)]
  expect bases(study_of(bent, fit_kind: fit_kind))[7..]
    == FitKind.all.filter(it => it != fit_kind).map(it => Basis.fitted(it))
}

test "with three areas, there's only one row for a straight fit" {
  (fit_kind, first, second) = each(
    (FitKind.one_segment, FitKind.power_law, FitKind.weibull),
    (FitKind.two_segments, FitKind.power_law, FitKind.weibull),
    (FitKind.power_law, FitKind.one_segment, FitKind.weibull),
    (FitKind.weibull, FitKind.one_segment, FitKind.power_law),
  )
  expect bases(study_of(bent[..3], fit_kind: fit_kind))[4..] == [:fitted(first), :fitted(second)]
}

test "the fits are listed in the same order, whichever is chosen" {
  tried = trials(work_out(study_of(bent, fit_kind: each(FitKind.all))))
  expect fits_among(tried).map(it => it.working.fit_kind()) == FitKind.all
}

test "a trial with no volume isn't taken for the smallest" {
  expect extremes(trials(work_out(study_of(bent[..2]))))
    == (Basis.current, Basis.fitted(:power_law))
  expect extremes(trials(work_out(Study {}))) is none
}

test "a trial gives exactly what making its change would give" (
  fit_kind: FitKind,
  near: TypedLimit?,
  far: TypedLimit?,
) {
  study = Study {
    ..study_of(mended, fit_kind: fit_kind),
    chosen_break: 9.0,
    near_limit: near,
    far_limit: far,
  }

  for trial in trials(work_out(study)) {
    var changed = copy study
    if trial.basis is :without(id) { changed.set_dropped(id, true) }
    if trial.basis is :fitted(other) { changed.fit_kind = other }
    expect trial.working == work_out(changed)
  }
}
