import test_tabs { BrowserTab, open_tab }

with test_tabs

test "the download has the answer, what was dropped, and each sum after its sources" {
  tab = open_tab("/")
  tab.click("Drop the 2 cm contour")
  tab.click("Download the working")
  lines = tab.downloads()[0].text().lines()
  expect lines.has(
    "About 144 million m³ of ash fell, weighing 137 million tonnes. 40% of it is extrapolated."
  )
  expect lines.has("2 cm, 1,485.45 km² (dropped)") and lines.has("3 cm, 763.383 km²")

  total = lines.find("Total volume") else panic("no total")
  expect lines[total + 2] == "  = 143,905,646 m³"
  expect lines[..total].has("Thinning rate of the outer segment")
    and lines[total..].has("Total mass")
}

test "with no volume, the download says why" {
  tab = open_tab("/")
  tab.click("Phoned in")
  tab.click("Download the working")
  text = tab.downloads()[0].text()
  expect text.contains("The outer segment doesn’t thin") and not text.contains("Total volume")
}

fn paragraphs_of(tab: BrowserTab) -> List<Text> {
  tab.click("Download the working")
  text = (tab.downloads().last() else panic("no download")).text()
  text.trim().split_text("\n\n").list().map(it => Text(it))
}

fn answer_to(title: Str, paragraphs: [Text]) -> Text {
  paragraph = paragraphs.first_where(it => it.starts_with("{title}\n")) else panic("no such sum")
  paragraph.lines()[2].replace("  = ", "")
}

test "the download has a curve's sums, and then those of each other fit that has a volume" {
  tab = open_tab("/")
  tab.click("Phoned in")
  tab.click("Edit the 7 cm contour")
  tab.type("Thickness in cm", "0.7")
  tab.click("Save")
  tab.click("Weibull")
  paragraphs = paragraphs_of(tab)
  expect paragraphs.has(
    "The Weibull curve’s n\n  The n with the least sum of squared misses: 0.0103041 at n = 0.83; "
      + "0.0103023 at n = 0.84; 0.0103897 at n = 0.85\n  = 0.84"
  )

  // These come from another program.
  for (title, answer) in [
    ("The Weibull curve’s λ", "13.7371 km"),
    ("The Weibull curve’s θ", "9.35949 cm"),
    ("Typical miss", "0.0414373"),
    ("The power law’s C, with the power law", "416.695 cm"),
    ("The power law’s m, with the power law", "1.8801"),
    ("The power law’s far limit, with the power law", "81.6088 km"),
    ("Total volume, with the power law", "47,391,010 m³"),
    ("Typical miss, with the power law", "0.116931"),
  ] {
    expect answer_to(title, paragraphs) == answer
  }

  expect paragraphs.filter(it => it.starts_with("With ")).map(it => Text(it.lines()[0])) == [
    "With one segment: 31.8 million m³",
    "With two segments: 33.2 million m³",
    "With the power law: 47.4 million m³",
  ]
}

test "another fit's volume in the download has its limits, and its caution if it's doubtful" {
  tab = open_tab("/")
  tab.click("Phoned in")
  tab.click("One segment")
  expect paragraphs_of(tab).filter(it => it.starts_with("With ")) == [
    "With the power law: 105 million m³\n"
      + "6 contours. Power law, with limits of 1.87 and 81.6 km. Density 1,100 kg/m³.\n"
      + "Caution: check the 7 cm contour.",
  ]
}
