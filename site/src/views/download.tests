import test_tabs { open_tab }
import ../rules/helpers { inverse_square }
import ./driver { as_lines, correct_thickness, open_eruption, open_with_areas, type_rock_density }
import ./reader { downloaded_paragraphs }

with test_tabs

test "the download has the answer, what was dropped, and each sum after its sources" {
  tab = open_tab("/")
  tab.click("Drop the 2 cm contour")
  tab.click("Download the working")
  lines = tab.downloads()[0].text().lines()
  expect lines.has(
    "About 144 million m³ of ash fell, weighing 137 million tonnes. 40% of it is extrapolated."
  )
  expect lines.has("2 cm, 1,485.45 km² (dropped)") and lines.has("3 cm, 763.383 km²")

  total = lines.find("Total volume") else panic("no total")
  expect lines[total + 2] == "  = 143,905,646 m³"
  expect lines[..total].has("Thinning rate of the outer segment")
    and lines[total..].has("Total mass")
}

test "with no volume, the download says why" {
  tab = open_eruption("Phoned in")
  tab.click("Download the working")
  text = tab.downloads()[0].text()
  expect text.contains("The outer segment doesn’t thin") and not text.contains("Total volume")
  expect not text.contains("dense")
}

fn answer_to(title: Str, paragraphs: [Text]) -> Text {
  paragraph = paragraphs.first_where(it => it.starts_with("{title}\n")) else panic("no such sum")
  paragraph.lines()[2].replace("  = ", "")
}

test "the download has a curve's sums, and then those of each other fit that has a volume" {
  tab = open_eruption("Phoned in")
  correct_thickness(tab, "7", "0.7")
  tab.click("Weibull")
  paragraphs = downloaded_paragraphs(tab)
  expect paragraphs.has(
    "The Weibull curve’s n\n  The n with the least sum of squared misses: 0.0103041 at n = 0.83; "
      + "0.0103023 at n = 0.84; 0.0103897 at n = 0.85\n  = 0.84"
  )

  // These come from another program.
  for (title, answer) in [
    ("The Weibull curve’s λ", "13.7371 km"),
    ("The Weibull curve’s θ", "9.35949 cm"),
    ("Typical miss", "0.0414373"),
    ("The power law’s C, with the power law", "416.695 cm"),
    ("The power law’s m, with the power law", "1.8801"),
    ("The power law’s far limit, with the power law", "81.6088 km"),
    ("Total volume, with the power law", "47,391,010 m³"),
    ("Typical miss, with the power law", "0.116931"),
  ] {
    expect answer_to(title, paragraphs) == answer
  }

  expect paragraphs.filter(it => it.starts_with("With ")).map(it => Text(it.lines()[0])) == [
    "With one segment: 31.8 million m³",
    "With two segments: 33.2 million m³",
    "With the power law: 47.4 million m³",
  ]
}

test "another fit's volume in the download has its limits, and its caution if it's doubtful" {
  tab = open_eruption("Phoned in")
  tab.click("One segment")
  expect downloaded_paragraphs(tab).filter(it => it.starts_with("With ")) == [
    "With the power law: 105 million m³\n"
      + "6 contours. Power law, with limits of 1.87 and 81.6 km. Density 1,100 kg/m³.\n"
      + "Caution: check the 7 cm contour.",
  ]
}

test "the download has all four dense-rock volumes, with their sums" {
  tab = open_eruption("Out to sea")
  paragraphs = downloaded_paragraphs(tab)
  expect paragraphs.has(
    "As dense rock of 2,500 kg/m³, it’s 72.1 million m³.\n"
      + "  Near the vent: 4.6 million m³ (extrapolated)\n"
      + "  Between the contours: 17.4 million m³\n"
      + "  Beyond the last contour: 50.1 million m³ (extrapolated)"
  )
  expect paragraphs
      .filter(it => it.contains("dense-rock volume"))
      .flat_map(it => it.lines().map(line => Text(line.trim())))
    == [
      "Near the vent: dense-rock volume",
      "14,310,297 m³ × 800 kg/m³ ÷ 2,500 kg/m³",
      "= 4,579,295 m³",
      "Between the contours: dense-rock volume",
      "54,379,518 m³ × 800 kg/m³ ÷ 2,500 kg/m³",
      "= 17,401,446 m³",
      "Beyond the last contour: dense-rock volume",
      "156,492,973 m³ × 800 kg/m³ ÷ 2,500 kg/m³",
      "= 50,077,751 m³",
      "Total dense-rock volume",
      "180,146,230,400 kg ÷ 2,500 kg/m³",
      "= 72,058,492 m³",
    ]

  type_rock_density(tab, "2700")
  expect answer_to("Total dense-rock volume", downloaded_paragraphs(tab)) == "66,720,826 m³"
}

test "if her ash is denser than the rock, the download says so, and keeps the volume and the mass" {
  tab = open_with_areas(as_lines(inverse_square))
  tab.type("Density in kg/m³", "2501")
  paragraphs = downloaded_paragraphs(tab)
  expect paragraphs[1].starts_with(
    "About 28.6 million m³ of ash fell, weighing 71.5 million tonnes."
  )
  [reason] = paragraphs.filter(it => it.contains("dense")) else panic("only the reason is given")
  expect reason.contains("the ash, at 2,501 kg/m³, is denser than the rock, at 2,500 kg/m³")
}
