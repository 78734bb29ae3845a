// What's known to be wrong with a volume. It's still given, but never without saying this.
import ./doubts { Doubt, doubt_between }
import ./line { cubic_metres_per_cm_km2 }
import ./study { Contour, Study }
import ./variants { Basis, Variant }
import ./working { Working, with_dropped, work_out }

// The ground between two neighbouring contours that are kept.
pub data Ring { inner: Contour, outer: Contour }

pub fn rings(study: Study) -> List<Ring> {
  claim result.size == max(study.kept().size - 1, 0)
  claim every i, ring in result {
    identical(ring.inner, study.kept()[i]) and identical(ring.outer, study.kept()[i + 1])
  }

  kept = study.kept()
  List.filled_by(max(kept.size - 1, 0), i => Ring { inner: kept[i], outer: kept[i + 1] })
}

pub fn ring_within(study: Study, id: Int) -> Ring? {
  rings(study).first_where(it => it.outer.id == id)
}

pub fn Ring.area(self) -> F64 { @outer.area() - @inner.area() }

// The least and the most ash that the rings can hold.
pub type Bound = least | most

// The contour whose thickness the whole ring is taken to have.
pub fn Ring.contour_for(self, bound: Bound) -> Contour {
  if bound == :most { @inner } else { @outer }
}

pub fn Bound.cubic_metres(self, study: Study) -> Int {
  cm_km2 = rings(study).sum(it => it.area() * it.contour_for(self).thickness)
  (cm_km2 * cubic_metres_per_cm_km2).round().to_int()
    else panic("a kilometre of ash over the whole Earth still fits an Int")
}

pub data Doubted { contour: Contour, doubt: Doubt }

pub type Caution = doubted(List<Doubted>) | poor_fit(passed: Bound)

pub fn caution_about(working: Working) -> Caution? {
  spec between = rings(working.study)
  spec has_doubt = any ring in between { doubt_between(ring.inner, ring.outer) is not none }

  // Where there's no volume, there's no caution.
  claim if working.outcome is :refused(_) { result is none }

  // Doubted contours come first. Each of them is named with its trouble, and no other is.
  claim if working.outcome is :volume(_) { (result is some(:doubted(_))) == has_doubt }
  claim if result is some(:doubted(named)) {
    every ring in between {
      if doubt_between(ring.inner, ring.outer) is some(doubt) {
        any it in named { identical(it.contour, ring.outer) and it.doubt == doubt }
      }
    }
      and every it in named {
        any ring in between {
          identical(it.contour, ring.outer) and doubt_between(ring.inner, ring.outer) == it.doubt
        }
      }
  }

  // Otherwise there's a caution exactly when the measured portion passes a bound, which it gives.
  claim if working.outcome is :volume(portions) and not has_doubt {
    (least, most) =
      (Bound.least.cubic_metres(working.study), Bound.most.cubic_metres(working.study))
    match result {
      none => least <= portions.measured <= most
      some(:poor_fit(:least)) => portions.measured < least
      some(:poor_fit(:most)) => portions.measured > most
      some(:doubted(_)) => false
    }
  }

  // She's never given a volume without a caution while the kept contours fail to thin outward.
  claim if working.outcome is :volume(_) and result is none {
    kept = working.study.kept()
    every i in 1..kept.size { kept[i].thickness < kept[i - 1].thickness }
  }

  if working.portions() is none { return none }
  doubted = rings(working.study).filter_map(ring => {
    Doubted { contour: ring.outer, doubt: try doubt_between(ring.inner, ring.outer) }
  })

  caution_given(working, doubted)
}

// The caution about each of one study's trials. Whether one line encloses another is slow to tell,
// and the trials have most of their rings in common, so each ring is looked at once.
pub fn cautions_about(trials: [Variant]) -> Map<Basis, Caution> {
  var doubts = Map<(Int, Int), Doubt?>(), cautions = Map<Basis, Caution>()
  for trial in trials {
    var doubted = List<Doubted>()
    for ring in rings(trial.working.study) {
      ids = (ring.inner.id, ring.outer.id)
      if not doubts.has(ids) { doubts[ids] = doubt_between(ring.inner, ring.outer) }
      if doubts.get(ids) is some(some(doubt)) {
        doubted.push(Doubted { contour: ring.outer, doubt })
      }
    }

    if caution_given(trial.working, doubted) is some(caution) { cautions[trial.basis] = caution }
  }

  cautions
}

fn caution_given(working: Working, take doubted: List<Doubted>) -> Caution? {
  measured = try working.portions()?.measured
  if not doubted.is_empty() { return :doubted(doubted) }
  if measured > Bound.most.cubic_metres(working.study) { return :poor_fit(:most) }
  if measured < Bound.least.cubic_metres(working.study) { return :poor_fit(:least) }
  none
}

// Restoring a dropped contour brings back the earlier caution, or the lack of one.
pub proof fn restoring_returns_the_earlier_caution(earlier: Study, id: Int) {
  require every contour in earlier.contours { contour.id != id or not contour.is_dropped }

  claim identical(
    caution_about(work_out(with_dropped(with_dropped(earlier, id, true), id, false))),
    caution_about(work_out(earlier)),
  )
}
