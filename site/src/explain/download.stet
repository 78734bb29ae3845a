// The whole working as plain text, for a report or for a colleague to check.
import ../rules/caution { caution_about }
import ../rules/dense_rock { dense_rock_of }
import ../rules/portions { Zone }
import ../rules/printing { precise }
import ../rules/study { FitKind }
import ../rules/variants { Basis, Variant }
import ../rules/working { Working }
import ./among_fits { among_the_fits }
import ./arithmetic { explain }
import ./cautions { caution_in_brief, caution_in_full }
import ./decisions { decisions }
import ./figures { Figure, known_value }
import ./phrase { Term, spelled }
import ./refusals { reason_for, reason_for_no_dense_rock }

// `fits` has this working, and one for each other fit.
pub fn download_text(title: Str, working: Working, fits: [Variant]) -> Text {
  contours = working.study.outward().map(it => {
    "{it.name()}, {precise(it.area())} km²{if it.is_dropped { " (dropped)" } else { "" }}"
  })

  var paragraphs: List<Text> = ["How Much Ash Fell: {title}", verdict(working)]
  if caution_about(working) is some(caution) {
    paragraphs.push("Caution: " + spelled_exactly(working, caution_in_full(caution)))
  }

  sentence = spelled(among_the_fits(working, fits), basis => total_among(fits, basis))
  if not sentence.is_empty() { paragraphs.push(sentence) }

  paragraphs.extend([decisions(working), contours.join("\n")])
  if working.portions() is not none {
    paragraphs.push(as_dense_rock(working))
    dense = Zone.all.map(zone => Figure.dense_portion(zone)) + [Figure.dense_total]
    figures = [Figure.mass] + dense + [Figure.extrapolated, :bound(:least), :bound(:most)]
    paragraphs.append(sums_of(working, figures, ""))
    for variant in fits.filter(it => it.basis != :current and it.working.portions() is not none) {
      paragraphs.append(other_working(variant))
    }
  }

  paragraphs.join("\n\n") + "\n"
}

// The working has to have a volume.
fn as_dense_rock(working: Working) -> Text {
  if dense_rock_of(working) is none { return reason_for_no_dense_rock(working.study) }

  portions = Zone.all.map(zone => {
    mark = if zone.is_extrapolated { " (extrapolated)" } else { "" }
    "\n  {zone.title}: {known_value(working, :dense_portion(zone)).shown.text()}{mark}"
  })

  "As dense rock of {known_value(working, :rock_density).shown.text()}, "
    + "it’s {known_value(working, :dense_total).shown.text()}.{portions.join("")}"
}

// The sums behind another fit's volume and its typical miss.
fn other_working(variant: Variant) -> List<Text> {
  working = variant.working
  var heading = "{variant.title}: {known_value(working, :total).shown.text()}\n{decisions(working)}"
  if caution_about(working) is some(caution) { heading += "\nCaution: {caution_in_brief(caution)}" }
  [heading] + sums_of(working, [:total], ", with {working.fit_kind().title}")
}

// The sums for these numbers, and then for any of the fit's own that they didn't use. Each title
// ends with `whose`.
fn sums_of(working: Working, figures: [Figure], whose: Str) -> List<Text> {
  var written = Set<Figure>(), paragraphs = List<Text>()
  for figure in figures + always_given(working.fit_kind()) {
    write_sums(working, figure, whose, edit written, edit paragraphs)
  }

  paragraphs
}

table always_given(fit_kind: FitKind) -> List<Figure> {
  // The sums for a steep power law's volumes do without its C.
  :power_law => [:curve(:coefficient), :typical_miss]
  else       => [:typical_miss]
}

fn total_among(fits: [Variant], basis: Basis) -> Text {
  variant = fits.first_where(it => it.basis == basis) else panic("the sentence names only the fits")
  known_value(variant.working, :total).shown.text()
}

fn verdict(working: Working) -> Text {
  if working.outcome is :refused(refusal) {
    return "No volume can be given. {reason_for(working, refusal)}"
  }

  "About {known_value(working, :total).shown.text()} of ash fell, "
    + "weighing {known_value(working, :mass).shown.text()}. "
    + "{known_value(working, :extrapolated).shown.text()} of it is extrapolated."
}

// Writes a number's sum once, after the sums of its sources.
fn write_sums(
  working: Working,
  figure: Figure,
  whose: Str,
  edit written: Set<Figure>,
  edit paragraphs: List<Text>,
) {
  if written.has(figure) { return }
  written.add(figure)
  explanation = explain(working, figure) else return
  steps = if explanation.picked_as is some(rule) {
    "{rule}: {explanation.counted.map(it => known_value(working, it).exact.text()).join("; ")}"
  } else {
    sum = explanation.sum else return
    for source in sum.figures() {
      write_sums(working, source, whose, edit written, edit paragraphs)
    }

    sum.lines.map(line => spelled_exactly(working, line)).join(" ")
  }

  value = known_value(working, figure)
  paragraphs.push("{value.title}{whose}\n  {steps}\n  = {value.exact.text()}")
}

fn spelled_exactly(working: Working, terms: [Term<Figure>]) -> Text {
  spelled(terms, figure => known_value(working, figure).in_a_sum())
}
