// The sentence that sets the chosen fit among the others. The headline and the download both print
// it.
import ../rules/printing { listed }
import ../rules/study { FitKind }
import ../rules/variants { Basis, Variant, extremes }
import ../rules/working { Working }
import ./phrase { Term }

// `fits` has the current working, and one for each other fit. Each number in the sentence is the
// total of the fit that it names. There's no sentence without a volume.
pub fn among_the_fits(current: Working, fits: [Variant]) -> List<Term<Basis>> {
  if current.portions() is none { return [] }
  (least, greatest) = extremes(fits) else panic("the current fit is one of the fits")
  refused = fits.filter(it => it.working.portions() is none).map(it => it.working.fit_kind())

  opening = "This answer uses {current.fit_kind().title}"
    + (if current.fit_kind() != current.study.fit_kind { " in place of two" } else { "" })
  volumes: List<Term<Basis>> = if fits.size - refused.size == 1 {
    [:words("{opening}, which gives "), :number(least)]
  } else {
    [:words("{opening}, and the fits run from "), :number(least), :words(" to "), :number(greatest)]
  }

  volumes + [Term<Basis>.words(ending(refused))]
}

fn ending(refused: [FitKind]) -> Text {
  if refused.is_empty() { return "." }
  is_plural = refused.size > 1 or refused[0] == :two_segments
  ", but {listed(refused.map(it => Text(it.title)))} {if is_plural { "give" } else { "gives" }} none."
}
