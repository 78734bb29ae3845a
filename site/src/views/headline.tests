import test_tabs { BrowserTab, css, open_tab }
import ./reader { answer, open_with_areas }

with test_tabs

// The cautions under the headline. The download has to give the same, directly after its answer.
fn cautions(tab: BrowserTab) -> List<Text> {
  shown = tab.texts(css(".headline h2 + .caution"))
  tab.click("Download the working")
  paragraphs = (tab.downloads().last() else panic("no download")).text().split_text("\n\n").list()
  expect paragraphs.count(it => it.contains("Caution")) == shown.size
  if shown.first() is some(caution) { expect paragraphs[2] == caution }
  shown
}

test "Phoned in's slip gets a caution with either fit, for as long as it's kept" {
  slip: List<Text> = ["Caution: The 7 cm contour is no thinner than the one inside."]
  tab = open_tab("/")
  tab.click("Phoned in")
  tab.press_in("Break between the segments", "home")
  expect answer(tab)[0] == "97.1 million m³" and cautions(tab) == slip
  tab.click("One segment")
  expect answer(tab)[0] == "65.3 million m³" and cautions(tab) == slip
  tab.click("Drop the 7 cm contour")
  expect answer(tab)[0] == "29.7 million m³" and cautions(tab) == []
  tab.click("Restore the 7 cm contour")
  expect answer(tab)[0] == "65.3 million m³" and cautions(tab) == slip
}

test "a fit that counts more ash than the contours can hold gets a caution" {
  tab = open_with_areas([
    "100, 59", "50, 112", "30, 394", "20, 991", "10, 4997", "3, 19689", "2, 97043", "1, 664722",
    "0.5, 4154343",
  ])
  tab.click("One segment")
  expect answer(tab)[0] == "77.0 km³"
  expect cautions(tab) == [
    "Caution: The fit follows the contours poorly. Its measured 71,482,925,529 m³ is above the "
      + "most that the rings between them can hold, 51,213,910,000 m³.",
  ]

  tab.click(css(".attempts button", text: "Keep this attempt"))
  expect tab.count(css(".attempts .caution")) == 2
  tab.click("Two segments")
  expect answer(tab)[0] == "70.9 km³" and cautions(tab) == []
  expect tab.count(css(".attempts .caution")) == 1
  expect tab.texts(css(".attempts tbody tr:first-child .caution"))
    == ["Caution: the fit follows the contours poorly."]
}

test "so does one that counts less than they must hold" {
  tab = open_with_areas(["10, 1", "9, 400", "1, 441"])
  expect answer(tab)[0] == "51.9 million m³"
  expect cautions(tab) == [
    "Caution: The fit follows the contours poorly. Its measured 20,797,396 m³ is below the "
      + "least that the rings between them can hold, 36,320,000 m³.",
  ]
}

test "readings on the wrong side give no caution, and nor does a refusal" {
  tab = open_tab("/")
  for title in ["The April eruption", "Out to sea"] {
    tab.click(title)
    expect tab.has_text(css(".contours"), "on the wrong side") and cautions(tab) == []
  }

  tab.click("Phoned in")
  expect tab.count(css(".refusal")) == 1 and cautions(tab) == []
}
