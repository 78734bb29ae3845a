// What's said about a doubtful volume.
import ../rules/caution { Bound, Caution }
import ../rules/printing { listed, precise }
import ./figures { Figure }
import ./phrase { Term }

// The headline and the download both print this, with its numbers to the cubic metre.
pub fn caution_in_full(caution: Caution) -> List<Term<Figure>> {
  match caution {
    :doubted(doubted) => [
      :words(doubted.map(it => "The {it.contour.name()} contour {it.doubt.trouble}.").join(" ")),
    ]
    :poor_fit(bound) => [
      :words("The fit follows the contours poorly. Its measured "),
      :number(:portion(:measured)),
      :words(" is {past(bound)} that the rings between them can hold, "),
      :number(:bound(bound)),
      :words("."),
    ]
  }
}

table past(bound: Bound) -> Str {
  :least => "below the least"
  :most  => "above the most"
}

pub fn caution_in_brief(caution: Caution) -> Text {
  :doubted(doubted) = caution else return "the fit follows the contours poorly."
  names = listed(doubted.map(it => precise(it.contour.thickness)))
  "check the {names} cm {if doubted.size == 1 { "contour" } else { "contours" }}."
}
