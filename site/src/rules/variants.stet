// Other workings to set beside the current one. The page's only measure of uncertainty is how far
// the answer moves when one decision is changed.
import ./study { Contour, FitKind, Study }
import ./working { Working, with_dropped, work_out }

// Which working a number belongs to.
pub type Basis = current | without(id: Int) | fitted(FitKind) | attempt(id: Int)

pub data Variant { basis: Basis, title: Text, working: Working }

// An attempt keeps its whole study and not just its answer, so its arithmetic can still be shown.
pub data Attempt { id: Int, study: Study }

pub fn Attempt.variant(self) -> Variant {
  claim result.basis == :attempt(@id) and identical(result.working.study, @study)

  Variant { basis: :attempt(@id), title: "Attempt {@id}", working: work_out(@study) }
}

spec fn Variant.is_trial_of(self, study: Study) -> Bool {
  tried = @working.study
  match @basis {
    :current => identical(tried, study)
    :fitted(fit_kind) =>
      fit_kind != study.fit_kind and identical(tried, Study { ..study, fit_kind })
    :without(id) => identical(tried, Study { ..study, contours: tried.contours })
      and tried.contours.size == study.contours.size
      and every i, was in study.contours {
        identical(tried.contours[i], Contour { ..was, is_dropped: was.is_dropped or was.id == id })
      }
    :attempt(_) => false
  }
}

// The current working, then one without each contour in turn, and then one with each other fit.
pub fn trials(current: Working) -> List<Variant> {
  // Each trial changes the one decision that it's named for, and nothing else.
  claim every trial in result { trial.is_trial_of(current.study) }

  // The working as it stands comes first, and no kept contour is spared its trial.
  claim result.size > 0 and result[0].basis == :current
  claim every contour in current.study.contours {
    contour.is_dropped or any trial in result { trial.basis == :without(contour.id) }
  }

  // Nor is either curve.
  claim every fit_kind: FitKind {
    if fit_kind is :power_law | :weibull and fit_kind != current.study.fit_kind {
      any trial in result { trial.basis == :fitted(fit_kind) }
    }
  }

  study = current.study
  var found: List<Variant> = [Variant { basis: :current, title: "As it stands", working: current }]
  kept = study.kept()
  for i, contour in kept {
    invariant every trial in found { trial.is_trial_of(study) }
    invariant found.size == i + 1 and found[0].basis == :current
    invariant every j in 0..i { found[j + 1].basis == :without(kept[j].id) }

    found.push(Variant {
      basis: :without(contour.id),
      title: "Without the {contour.name()} contour",
      working: work_out(with_dropped(copy study, contour.id, true)),
    })
  }

  found + other_fits(current)
}

// With fewer than four areas, two segments are fitted as one, so only one of those two gets a row.
fn other_fits(current: Working) -> List<Variant> {
  claim every trial in result { trial.is_trial_of(current.study) }
  claim every fit_kind: FitKind {
    if fit_kind is :power_law | :weibull and fit_kind != current.study.fit_kind {
      any trial in result { trial.basis == :fitted(fit_kind) }
    }
  }

  var found = List<Variant>()
  for fit_kind in FitKind.all {
    if fit_kind == current.study.fit_kind { continue }
    refitted = work_out(Study { ..copy current.study, fit_kind })
    is_repeat = refitted.segments() is not none
      and (refitted.segments() == current.segments()
        or found.any(it => it.working.segments() == refitted.segments()))
    if is_repeat { continue }
    found.push(Variant {
      basis: :fitted(fit_kind),
      title: "With {fit_kind.title}",
      working: refitted,
    })
  }

  found
}

// Picks out the current working and the trial of each other fit, in the order of the fits' buttons.
pub fn fits_among(tried: [Variant]) -> List<Variant> {
  tried
    .filter(it => it.basis is :current | :fitted(_))
    .sorted_by(it => Int(it.working.study.fit_kind))
}

spec fn has_less(a: Variant, b: Variant) -> Bool {
  a.working.cubic_metres() is some(small)
    and b.working.cubic_metres() is some(large)
    and small < large
}

// The variants with the least and the greatest volume, among those that have one.
pub fn extremes(variants: [Variant]) -> (Basis, Basis)? {
  claim (result is none) == every it in variants { it.working.outcome is :refused(_) }
  claim if result is some((least, _)) {
    any low in variants {
      low.basis == least
        and low.working.outcome is :volume(_)
        and every it in variants { not has_less(it, low) }
    }
  }

  claim if result is some((_, greatest)) {
    any high in variants {
      high.basis == greatest
        and high.working.outcome is :volume(_)
        and every it in variants { not has_less(high, it) }
    }
  }

  volumes = variants.filter_map(it => it.working.cubic_metres().map(volume => (it.basis, volume)))
  ((try volumes.min_by(it => it.1)).0, (try volumes.max_by(it => it.1)).0)
}
