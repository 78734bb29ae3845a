// A sum as it's written out, with its numbers left as names so that each can be selected in turn.
import ./figures { Figure }
import ./phrase { Term }

pub type Sum { pub readonly lines: List<List<Term<Figure>>> }

// A number that was measured or chosen has no sum, and nor does a count.
pub data Explanation {
  note: Text,
  formula: Text = "",
  sum: Sum? = none,
  // The numbers that it takes into account without their being in a sum.
  counted: List<Figure> = [],
  // If it was picked by comparing those numbers, the download gives this rule in place of a sum.
  picked_as: Text? = none,
}

// Each # in the pattern stands for the next of the figures.
pub fn Sum.new(pattern: Str, figures: [Figure]) -> Sum {
  var lines = List<List<Term<Figure>>>(), used = 0
  for line in pattern.lines() {
    var terms = List<Term<Figure>>()
    for i, signs in line.split('#').list() {
      if i > 0 {
        terms.push(:number(figures[used]))
        used += 1
      }

      if not signs.is_empty() { terms.push(:words(signs)) }
    }

    lines.push(terms)
  }

  if used != figures.size { panic("a sum has more figures than places for them") }
  Sum { lines }
}

pub fn Sum.figures(self) -> List<Figure> {
  @lines.flat_map(line => line.filter_map(term => if term is :number(figure) {
    some(figure)
  } else {
    none
  }))
}

// A pattern that has `term` once for each of `count` things.
pub fn repeated(term: Str, count: Size, between: Str) -> Text {
  List.filled(count, term).join(between)
}
