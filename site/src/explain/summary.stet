// A working in plain words.
import ../rules/caution { Bound, Caution, caution_about }
import ../rules/dense_rock { dense_rock_of }
import ../rules/portions { Zone }
import ../rules/power_law { End }
import ../rules/printing { listed, precise, significant }
import ../rules/study { Study }
import ../rules/variants { Basis, Variant }
import ../rules/working { Refusal, Working }
import ./among_fits { among_the_fits }
import ./arithmetic { explain }
import ./figures { Figure, value_of }
import ./phrase { Term, spelled }

// The choices that tell one attempt from another.
pub fn decisions(working: Working) -> Text {
  var text = working.points.size.with_noun("contour", "contours")
  dropped = working.study.outward().filter(it => it.is_dropped).map(it => precise(it.thickness))
  if not dropped.is_empty() { text += ", without {listed(dropped)} cm" }

  text += ". {working.fit_kind().label}"
  if working.segments()?.joint() is some(joint) { text += ". Break at {significant(joint.x)} km" }
  if working.fit is some(:power_law(_)) {
    limits = End.all.map(end => known(working, :limit(end)).shown.number)
    text += ", with limits of {listed(limits)} km"
  }

  "{text}. Density {working.study.density.with_commas()} kg/m³."
}

pub fn reason_for(working: Working, refusal: Refusal) -> Text {
  outer = working.segments()?.outermost().side.title else "curve"
  is_power_law = working.fit is some(:power_law(_))
  match refusal {
    :too_few_contours =>
      "It takes at least two contours of different areas to fit a line. Draw some "
        + "on the map, paste their areas, or restore any that you dropped."
    :too_few_for_weibull =>
      "The Weibull curve needs four contours of different areas. Draw some on the map, paste "
        + "their areas, or restore any that you dropped."
    :does_not_thin if is_power_law =>
      "The power law doesn’t thin with distance, since its m isn’t above zero. Check the "
        + "contours, and correct or drop any that you doubt."
    :does_not_thin =>
      "The {outer} doesn’t thin with distance. Followed outward, its ash would never "
        + "run out, so the volume would be infinite. Check its contours, and correct or drop "
        + "any that you doubt."
    :contours_do_not_thin =>
      "The contours at or beyond the break, fitted by themselves, don’t thin with distance. The "
        + "outer segment slopes down only because it has to meet the inner one. Check those "
        + "contours, and correct or drop any that you doubt."
    :never_runs_out =>
      "The line behind the Weibull curve doesn’t fall. Followed outward, its ash would never run "
        + "out, so the volume would be infinite. Check the contours, or try another fit."
    :unsettled =>
      "The best n is 0.20, the smallest that’s tried, so the contours don’t settle the Weibull "
        + "curve. Check the contours, or try another fit."
    :too_large(:near) if is_power_law =>
      "The power law puts over 100,000 km³ of ash inside the innermost contour, which is far more "
        + "than any known eruption. Check its near limit and the units, and look for two "
        + "contours of almost the same area."
    :too_large(:distant) if is_power_law =>
      "The power law puts over 100,000 km³ of ash between the last contour and its far limit, "
        + "which is far more than any known eruption. Check that limit, and the contours."
    :too_large(:distant) =>
      "The {outer} thins so slowly that over 100,000 km³ would lie beyond the "
        + "last contour, which is far more than any known eruption. Check its contours."
    :too_large(_) => "The fit puts over 100,000 km³ of ash inside the contours, which is far more "
      + "than any known eruption. Check the units, and look for two contours of almost the "
      + "same area."
    :too_small => "These contours hold only about a cubic metre of ash, or less. Check that the "
      + "thicknesses are in cm and the areas in km²."
  }
}

// Why a study that has a volume has none as dense rock.
pub fn reason_for_no_dense_rock(study: Study) -> Text {
  "There’s no dense-rock volume, since the ash, at {study.density.with_commas()} kg/m³, is denser "
    + "than the rock, at {study.rock_density.with_commas()} kg/m³. Ash is rock and air, so it "
    + "can’t be. Check both densities."
}

// The headline and the download both print this, with its numbers to the cubic metre.
pub fn caution_in_full(caution: Caution) -> List<Term<Figure>> {
  match caution {
    :doubted(doubted) => [
      :words(doubted.map(it => "The {it.contour.name()} contour {it.doubt.trouble}.").join(" ")),
    ]
    :poor_fit(bound) => [
      :words("The fit follows the contours poorly. Its measured "),
      :number(:portion(:measured)),
      :words(" is {past(bound)} that the rings between them can hold, "),
      :number(:bound(bound)),
      :words("."),
    ]
  }
}

table past(bound: Bound) -> Str {
  :least => "below the least"
  :most  => "above the most"
}

pub fn caution_in_brief(caution: Caution) -> Text {
  :doubted(doubted) = caution else return "the fit follows the contours poorly."
  names = listed(doubted.map(it => precise(it.contour.thickness)))
  "check the {names} cm {if doubted.size == 1 { "contour" } else { "contours" }}."
}

// The whole working as plain text, for a report or for a colleague to check. `fits` has that
// working, and one for each other fit.
pub fn report(title: Str, working: Working, fits: [Variant]) -> Text {
  contours = working.study.outward().map(it => {
    "{it.name()}, {precise(it.area())} km²{if it.is_dropped { " (dropped)" } else { "" }}"
  })

  var paragraphs: List<Text> = ["How Much Ash Fell: {title}", verdict(working)]
  if caution_about(working) is some(caution) {
    paragraphs.push("Caution: " + spelled_exactly(working, caution_in_full(caution)))
  }

  sentence = spelled(among_the_fits(working, fits), basis => total_among(fits, basis))
  if not sentence.is_empty() { paragraphs.push(sentence) }

  paragraphs.extend([decisions(working), contours.join("\n")])
  if working.portions() is not none {
    paragraphs.push(as_dense_rock(working))
    dense = Zone.all.map(zone => Figure.dense_portion(zone)) + [Figure.dense_total]
    figures = [Figure.mass] + dense + [Figure.extrapolated, :bound(:least), :bound(:most)]
    paragraphs.append(sums_of(working, figures, ""))
    for variant in fits.filter(it => it.basis != :current and it.working.portions() is not none) {
      paragraphs.append(other_working(variant))
    }
  }

  paragraphs.join("\n\n") + "\n"
}

// The working has to have a volume.
fn as_dense_rock(working: Working) -> Text {
  if dense_rock_of(working) is none { return reason_for_no_dense_rock(working.study) }

  portions = Zone.all.map(zone => {
    mark = if zone.is_extrapolated { " (extrapolated)" } else { "" }
    "\n  {zone.title}: {known(working, :dense_portion(zone)).shown.text()}{mark}"
  })

  "As dense rock of {known(working, :rock_density).shown.text()}, "
    + "it’s {known(working, :dense_total).shown.text()}.{portions.join("")}"
}

// The sums behind another fit's volume and its typical miss.
fn other_working(variant: Variant) -> List<Text> {
  working = variant.working
  var heading = "{variant.title}: {known(working, :total).shown.text()}\n{decisions(working)}"
  if caution_about(working) is some(caution) { heading += "\nCaution: {caution_in_brief(caution)}" }
  [heading] + sums_of(working, [:total], ", with {working.fit_kind().title}")
}

// The sums for these numbers, and then for any of the fit's own that they didn't use. Each title
// ends with `whose`.
fn sums_of(working: Working, figures: [Figure], whose: Str) -> List<Text> {
  var written = Set<Figure>(), paragraphs = List<Text>()
  for figure in figures + [Figure.curve(:coefficient), Figure.typical_miss] {
    write_sums(working, figure, whose, edit written, edit paragraphs)
  }

  paragraphs
}

fn total_among(fits: [Variant], basis: Basis) -> Text {
  variant = fits.first_where(it => it.basis == basis) else panic("the sentence names only the fits")
  known(variant.working, :total).shown.text()
}

fn verdict(working: Working) -> Text {
  if working.outcome is :refused(refusal) {
    return "No volume can be given. {reason_for(working, refusal)}"
  }

  "About {known(working, :total).shown.text()} of ash fell, "
    + "weighing {known(working, :mass).shown.text()}. "
    + "{known(working, :extrapolated).shown.text()} of it is extrapolated."
}

// Writes a number's sum once, after the sums of its sources.
fn write_sums(
  working: Working,
  figure: Figure,
  whose: Str,
  edit written: Set<Figure>,
  edit paragraphs: List<Text>,
) {
  if written.has(figure) { return }
  written.add(figure)
  explanation = explain(working, figure) else return
  steps = if figure == :curve(:shape) {
    misses = explanation.counted.map(it => known(working, it).exact.text())
    "The n with the least sum of squared misses: {misses.join("; ")}"
  } else {
    sum = explanation.sum else return
    for source in sum.figures() {
      write_sums(working, source, whose, edit written, edit paragraphs)
    }

    sum.lines.map(line => spelled_exactly(working, line)).join(" ")
  }

  value = known(working, figure)
  paragraphs.push("{value.title}{whose}\n  {steps}\n  = {value.exact.text()}")
}

fn spelled_exactly(working: Working, terms: [Term<Figure>]) -> Text {
  spelled(terms, figure => known(working, figure).in_a_sum())
}

fn known(working: Working, figure: Figure) -> figures.Value {
  value_of(working, figure) else panic("a working has every number that its words use")
}
