import test_tabs { BrowserTab, css, open_tab }
import ./driver { correct_thickness, keep_attempt, open_eruption, open_with_areas }
import ./reader { answer, downloaded_paragraphs, figure, sum_lines }

with test_tabs

// The cautions under the headline. The download has to give the same, directly after its answer.
fn cautions(tab: BrowserTab) -> List<Text> {
  shown = tab.texts(css(".headline h2 + .caution"))
  paragraphs = downloaded_paragraphs(tab)

  // Each other fit's working comes later, under a heading that has its own caution.
  expect paragraphs.count(it => it.contains("Caution") and not it.starts_with("With "))
    == shown.size
  if shown.first() is some(caution) { expect paragraphs[2] == caution }
  shown
}

test "Phoned in's slip gets a caution with either fit, for as long as it's kept" {
  slip: List<Text> = ["Caution: The 7 cm contour is no thinner than the one inside."]
  tab = open_eruption("Phoned in")
  tab.press_in("Break between the segments", "home")
  expect answer(tab)[0] == "97.1 million m³" and cautions(tab) == slip
  tab.click("One segment")
  expect answer(tab)[0] == "65.3 million m³" and cautions(tab) == slip
  tab.click("Drop the 7 cm contour")
  expect answer(tab)[0] == "29.7 million m³" and cautions(tab) == []
  tab.click("Restore the 7 cm contour")
  expect answer(tab)[0] == "65.3 million m³" and cautions(tab) == slip
}

test "a fit that counts more ash than the contours can hold gets a caution" {
  tab = open_with_areas([
    "100, 59", "50, 112", "30, 394", "20, 991", "10, 4997", "3, 19689", "2, 97043", "1, 664722",
    "0.5, 4154343",
  ])
  tab.click("One segment")
  expect answer(tab)[0] == "77.0 km³"
  expect cautions(tab) == [
    "Caution: The fit follows the contours poorly. Its measured 71,482,925,529 m³ is above the "
      + "most that the rings between them can hold, 51,213,910,000 m³.",
  ]

  keep_attempt(tab)
  expect tab.count(css(".attempts .caution")) == 2
  tab.click("Two segments")
  expect answer(tab)[0] == "70.9 km³" and cautions(tab) == []
  expect tab.count(css(".attempts .caution")) == 1
  expect tab.texts(css(".attempts tbody tr:first-child .caution"))
    == ["Caution: the fit follows the contours poorly."]
}

test "a fit that counts less ash than the contours must hold gets a caution" {
  tab = open_with_areas(["10, 1", "9, 400", "1, 441"])
  expect answer(tab)[0] == "51.9 million m³"
  expect cautions(tab) == [
    "Caution: The fit follows the contours poorly. Its measured 20,797,396 m³ is below the "
      + "least that the rings between them can hold, 36,320,000 m³.",
  ]
}

test "the least that the rings can hold shows its sum and sources, and is in the download" {
  tab = open_with_areas(["10, 1", "9, 400", "5, 420", "1, 441"])
  tab.click("Drop the 5 cm contour")
  tab.click(figure(".headline", "The least that the rings can hold"))
  expect sum_lines(tab) == ["(9 cm × 399 km²", "+ 1 cm × 41 km²)", "× 10,000", "= 36,320,000 m³"]
  expect tab.texts(css(".contours .source")) == ["9 cm", "1 cm"]
  expect tab.texts(css(".dot.lit + .dot-label")) == ["10 cm", "9 cm", "1 cm"]
  tab.click(css(".workings .figure", text: "41 km²"))
  expect sum_lines(tab) == ["441 km² − 400 km²", "= 41 km²"]

  tab.click("Download the working")
  expect tab.downloads()[0]
    .text()
    .contains(
      "The least that the rings can hold\n  (9 cm × 399 km² + 1 cm × 41 km²) × 10,000\n"
        + "  = 36,320,000 m³\n\n"
    )
}

test "every doubted contour is named, and what the rings can hold then goes unsaid" {
  tab = open_with_areas(["10, 1", "12, 4", "9, 400", "9, 420", "1, 441"])
  tab.click("One segment")
  expect cautions(tab) == [
    "Caution: The 12 cm contour is no thinner than the one inside. "
      + "The 9 cm contour is no thinner than the one inside.",
  ]
  keep_attempt(tab)
  expect tab.texts(css(".attempts tbody tr:first-child .caution"))
    == ["Caution: check the 12 and 9 cm contours."]
}

test "readings on the wrong side give no caution, and nor does a refusal" {
  tab = open_tab("/")
  for title in ["The April eruption", "Out to sea"] {
    tab.click(title)
    expect tab.has_text(css(".contours"), "on the wrong side") and cautions(tab) == []
  }

  tab.click("Phoned in")
  expect tab.count(css(".refusal")) == 1 and cautions(tab) == []
}

// The sentence about the fits. The download has to give the same, after its answer and any caution.
fn sentence(tab: BrowserTab) -> List<Text> {
  shown = tab.texts(css(".headline :is(h2, .caution) + .among-fits"))
  paragraphs = downloaded_paragraphs(tab)
  expect paragraphs.count(it => it.starts_with("This answer uses")) == shown.size
  if shown.first() is some(said) {
    expect paragraphs[2 + tab.count(css(".headline .caution"))] == said
  }

  shown
}

test "one sentence names the chosen fit, the range of the fits, and any that gives no volume" {
  tab = open_tab("/")
  expect sentence(tab) == [
    "This answer uses two segments, and the fits run from 125 million m³ to 198 million m³, but "
      + "Weibull gives none.",
  ]
  tab.click("Out to sea")
  for (fit, name) in [
    ("One segment", "one segment"), ("Power law", "the power law"), ("Weibull", "Weibull"),
  ] {
    tab.click(fit)
    expect sentence(tab)
      == ["This answer uses {name}, and the fits run from 172 million m³ to 304 million m³."]
  }

  tab.click(figure(".headline", "Total volume with the power law"))
  expect tab.texts(css(".arithmetic .basis, .arithmetic .value"))
    == ["With the power law", "304 million m³"]
}

test "the sentence about the fits follows any caution, and a refusal has none" {
  tab = open_eruption("Phoned in")
  expect sentence(tab) == []
  tab.click("Power law")
  expect sentence(tab) == [
    "This answer uses the power law, and the fits run from 65.3 million m³ to 105 million m³, but "
      + "two segments and Weibull give none.",
  ]
}

test "the sentence about the fits is true of two segments fitted as one, and of a lone volume" {
  tab = open_with_areas(["10, 49", "5, 196", "1, 900"])
  expect sentence(tab) == [
    "This answer uses one segment in place of two, and the fits run from 40.3 million m³ to "
      + "61.9 million m³, but Weibull gives none.",
  ]
  tab.click("Power law")
  tab.click("Drop the 1 cm contour")
  correct_thickness(tab, "5", "9.9999")
  expect sentence(tab) == [
    "This answer uses the power law, which gives 176 million m³, but one segment and Weibull give "
      + "none.",
  ]
}

test "contours that hold about a cubic metre give no volume, and she's asked to check the units" {
  tab = open_with_areas(["0.002, 0.001", "0.001, 0.002"])
  expect tab.texts(css(".headline h2, .refusal")) == [
    "No volume can be given.",
    "These contours hold only about a cubic metre of ash, or less. Check that the thicknesses are "
      + "in cm and the areas in km².",
  ]
}
