import ../rules/fit { Side }
import ../rules/helpers { bent, study_of }
import ../rules/study { Study }
import ../rules/working { with_dropped, work_out }
import ../samples/eruptions { Eruption }
import ./calculator { calculate }
import ./figures { LineFact }

// Between them, these have every kind of break, and inner lines that thin, stay level and thicken.
fn varied_studies() -> List<Study> {
  outer: List<(F64, F64)> = [(0.8, 100.0), (0.3, 400.0)]
  Eruption.all.map(it => it.first_study()) + [
    Study { ..study_of(bent), chosen_break: 22.0 },
    Study { ..study_of(bent), chosen_break: 1.0 },
    study_of([(10.0, 4.0), (10.0, 16.0)] + outer),
    study_of([(10.0, 4.0), (14.0, 16.0)] + outer),
  ]
}

fn every_figure(study: Study) -> List<Figure> {
  var all: List<Figure> = [
    :depth(0), :break_position, :extrapolated, :total, :density, :mass, :change(9_000_000),
  ]
  for zone in Zone.all { all.extend([:portion(zone), :share(zone)]) }
  for side in Side.all {
    all.append(LineFact.all.map(fact => Figure.line(side, fact)))
  }

  for it in study.contours {
    all.append(ContourFact.all.map(fact => Figure.contour(it.id, fact)))
  }

  all
}

fn printed(working: Working, figure: Figure) -> Text {
  value_of(working, figure)?.exact.number else panic("a sum uses a number that doesn't exist")
}

fn written_out(working: Working, sum: Sum) -> Text {
  terms = sum.lines.flat_map(line => line)
  terms
    .map(term => match term {
      :signs(signs) => signs
      :number(figure) => printed(working, figure)
    })
    .join("")
}

test "every sum, as printed, gives its answer on a calculator" {
  var checked = 0
  for study in varied_studies() {
    working = work_out(study)
    for figure in every_figure(study) {
      expect (explain(working, figure) is none) == (value_of(working, figure) is none)
      sum = explain(working, figure)?.sum else continue
      answer = calculate(printed(working, figure))

      // A share is a whole percentage, and everything else is printed to six figures.
      tolerance = if figure is :share(_) { 1.0 } else { 5e-5 * answer.abs() }
      expect calculate(written_out(working, sum)).is_near(answer, tolerance)
      checked += 1
    }
  }

  expect checked > 200
}

test "a number rests on just the contours of the segments that it uses" {
  working = work_out(with_dropped(study_of(bent), 5, true))
  (figure, ids) = each(
    (Figure.portion(:near), "123"),
    (Figure.portion(:distant), "46"),
    (Figure.mass, "12346"),
    (Figure.contour(2, :root_area), "2"),
    (Figure.density, ""),
  )
  behind = contours_behind(working, figure)
  for id in 1..=6 { expect behind.has(id) == ids.contains("{id}") }
}
