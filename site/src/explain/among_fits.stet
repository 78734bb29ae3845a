// The sentence that sets the chosen fit among the others. The headline and the download both print
// it.
import ../rules/printing { listed }
import ../rules/study { FitKind }
import ../rules/variants { Basis, Variant, extremes }
import ../rules/working { Working }

pub type Wording = words(Text) | total(Basis)

// `fits` has the current working, and one for each other fit. There's no sentence without a volume.
pub fn among_the_fits(current: Working, fits: [Variant]) -> List<Wording> {
  if current.portions() is none { return [] }
  (least, greatest) = extremes(fits) else panic("the current fit is one of the fits")
  refused = fits.filter(it => it.working.portions() is none).map(it => it.working.fit_kind())

  opening = "This answer uses {current.fit_kind().title}"
    + (if current.fit_kind() != current.study.fit_kind { " in place of two" } else { "" })
  volumes: List<Wording> = if fits.size - refused.size == 1 {
    [:words("{opening}, which gives "), :total(least)]
  } else {
    [:words("{opening}, and the fits run from "), :total(least), :words(" to "), :total(greatest)]
  }

  volumes + [Wording.words(ending(refused))]
}

fn ending(refused: [FitKind]) -> Text {
  if refused.is_empty() { return "." }
  is_plural = refused.size > 1 or refused[0] == :two_segments
  ", but {listed(refused.map(it => Text(it.title)))} {if is_plural { "give" } else { "gives" }} none."
}
