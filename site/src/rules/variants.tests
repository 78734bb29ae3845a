import ./helpers { bent, study_of }

fn bases(study: Study) -> List<Basis> { trials(work_out(study)).map(it => it.basis) }

test "each kept contour is left out once, and the other fit is tried" {
  expect bases(with_dropped(study_of(bent[..5]), 2, true))
    == [:current, :without(1), :without(3), :without(4), :without(5), :fitted(:one_segment)]
}

test "from one segment, the other fit has two" {
  expect bases(study_of(bent, method: :one_segment)).last() == :fitted(:two_segments)
}

test "the other fit isn't offered when only one is possible" {
  expect bases(study_of(bent[..3], method: each(Method.one_segment, Method.two_segments))).size == 4
}

test "a trial with no volume isn't taken for the smallest" {
  expect extremes(trials(work_out(study_of(bent[..2])))) == (Basis.current, Basis.current)
  expect extremes(trials(work_out(Study {}))) is none
}
