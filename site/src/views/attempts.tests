import test_tabs { BrowserTab, css, in_row, open_tab }
import ./driver {
  correct_thickness, keep_attempt, open_eruption, open_with_areas, type_limit, type_rock_density,
}
import ./reader { answer, april_answer, dense_rock, figure, millions, sum_lines }

with test_tabs

// April as it comes, and then with one segment and a greater density.
fn with_two_attempts() -> BrowserTab {
  tab = open_tab("/")
  keep_attempt(tab)
  tab.type("Density in kg/m³", "1200")
  tab.click("One segment")
  keep_attempt(tab)
  tab
}

test "attempts hold still while the current working moves on, and outlast a reload" {
  tab = with_two_attempts()
  tab.click("Two segments")
  tab.click("Drop the 2 cm contour")
  tab.reload()
  expect tab.texts(figure(".attempts", "Total volume"))
    == ["152 million m³", "125 million m³", "144 million m³"]
  expect tab.texts(figure(".attempts", "Change from the current answer")) == ["+5.5%", "−12.9%"]
  expect tab.texts(figure(".attempts", "The share that nobody measured")) == ["42%", "23%", "40%"]
  expect tab.texts(figure(".attempts", "Total mass"))
    == ["144 million tonnes", "150 million tonnes", "173 million tonnes"]
  expect tab.texts(css(".attempts small")) == [
    "7 contours. Two segments. Break at 17.1 km. Density 950 kg/m³.",
    "7 contours. One segment. Density 1,200 kg/m³.",
    "6 contours, without 2 cm. Two segments. Break at 17.0 km. Density 1,200 kg/m³.",
  ]
}

test "going back to an attempt restores it, and it can't be kept twice" {
  tab = with_two_attempts()
  tab.click("Go back to attempt 1")
  expect answer(tab) == april_answer and tab.value("Density in kg/m³") == "950"
  expect tab.is_disabled(css(".attempts button", text: "Kept as attempt 1"))
}

test "going back to an attempt brings back its readings" {
  tab = open_with_areas(["10, 50", "2, 400"])
  for depth in [14, 9] {
    tab.click("Paste readings")
    tab.type(css("textarea"), "School,6,3,{depth}")
    tab.click("Use 1 reading")
    keep_attempt(tab)
  }

  tab.click("Go back to attempt 1")
  expect tab.texts(css(".reading text")) == ["14"]
}

test "an attempt's arithmetic is its own, and a change follows the headline" {
  tab = with_two_attempts()
  tab.click(in_row("Attempt 1", figure("", "Total mass")))
  expect sum_lines(tab)[0] == "151,759,435 m³ × 950 kg/m³"
  tab.click(in_row("Attempt 2", figure("", "Change from the current answer")))
  expect tab.texts(css(".arithmetic .value")) == ["0.0%"]
  tab.click("Two segments")
  expect tab.texts(css(".arithmetic .value")) == ["−17.4%"]
}

test "forgetting an attempt can be undone, and starting over forgets none" {
  tab = with_two_attempts()
  tab.click("Forget attempt 1")
  expect tab.texts(css(".attempts strong")) == ["Attempt 2", "As it stands"]
  tab.click("Undo")
  tab.click("Start over")
  expect tab.texts(css(".attempts strong")) == ["Attempt 1", "Attempt 2", "As it stands"]
}

test "an attempt that gave no volume can still be compared" {
  tab = open_eruption("Phoned in")
  keep_attempt(tab)
  tab.click("Drop the 7 cm contour")
  expect tab.has_text(css(".attempts"), "No volume: it doesn’t thin")
  expect tab.count(figure(".attempts", "Total volume")) == 1
}

test "an attempt that's refused for its size or for too few contours says which" {
  (inner, outer, reason) = each(
    ("10, 100", "9.9999, 10000", "impossibly large"),
    ("0.002, 0.001", "0.001, 0.002", "too small to count"),
    ("5, 100", "2, 100", "too few contours"),
  )
  tab = open_with_areas([inner, outer])
  keep_attempt(tab)
  expect tab.has_text(css(".attempts"), "No volume: {reason}")
}

test "an attempt doesn't light a contour that has changed since it was kept" {
  tab = open_tab("/")
  keep_attempt(tab)
  correct_thickness(tab, "2", "1.5")
  tab.click(in_row("Attempt 1", figure("", "Total volume")))
  expect tab.texts(css(".dot:not(.lit) + .dot-label")) == ["1.5 cm"]
}

test "saved work opens, and its attempts and its download have joined segments" {
  rows = [(50, 25), (20, 100), (10, 225), (5, 625), (2, 2025), (1, 2100)]
  contours = List.filled_by(6, i => {
    `{"id":`
      + "{i + 1}"
      + `,"thickness":`
      + "{rows[i].0}"
      + `,"extent":{"pasted":`
      + "{rows[i].1}"
      + `},"is_dropped":false}`
  })

  study = `{"readings":[],"contours":[`
    + contours.join(",")
    + `],"method":"two_segments","density":1000,"chosen_break":`
  tab = open_tab("/")
  tab.store(
    :local,
    "notebooks",
    `{"notebooks":{"own":{"study":`
      + study
      + `45},"attempts":[{"id":1,"study":`
      + study
      + `null}}]}}}`,
  )
  tab.reload()
  tab.click("Your own")
  expect tab.texts(figure(".attempts", "Total volume")) == ["151 million m³", "138 million m³"]

  // It was saved before there was a rock density.
  expect tab.value("Rock density in kg/m³") == "2500" and tab.count(css(".unread")) == 0
  expect tab.texts(figure(".attempts", "Density of the rock")) == ["2,500 kg/m³", "2,500 kg/m³"]
  expect dense_rock(tab)[3] == "55.3 million m³"

  tab.click("Download the working")
  lines = tab.downloads()[0].text().lines()
  meeting = lines.find("Log thickness where the segments meet") else panic("they don't meet")
  expect lines[meeting + 2] == "  = 0.433217" and lines[meeting..].has("  = 138,268,811 m³")
}

test "the power law's limits belong to the study, whichever fit is chosen" {
  trial = in_row("With the power law", figure("", "Total volume"))
  tab = open_eruption("Out to sea")
  tab.click("Power law")
  type_limit(tab, "Far", "300")
  expect answer(tab)[0] == "1.46 km³"
  keep_attempt(tab)
  tab.click("One segment")
  expect tab.texts(css(".attempts small")) == [
    "4 contours. Power law, with limits of 5.56 and 300 km. Density 800 kg/m³.",
    "4 contours. One segment. Density 800 kg/m³.",
  ]
  expect answer(tab)[0] == "225 million m³" and tab.texts(trial) == ["1.46 km³"]

  tab.click("Start over")
  tab.click("Discard and go on")
  expect tab.texts(trial) == ["304 million m³"]
  tab.reload()
  tab.click("Go back to attempt 1")
  expect answer(tab)[0] == "1.46 km³" and tab.value("Far limit, as √area in km") == "300"
}

test "an attempt names the Weibull curve even when it gave no volume" {
  tab = open_tab("/")
  tab.click("Weibull")
  keep_attempt(tab)
  for cm in [50, 20, 10, 5] { tab.click("Drop the {cm} cm contour") }
  expect tab.texts(css(".attempts small")) == [
    "7 contours. Weibull. Density 950 kg/m³.",
    "3 contours, without 50, 20, 10 and 5 cm. Weibull. Density 950 kg/m³.",
  ]
  expect tab.texts(css(".attempts .muted"))
    == ["No volume: n is 0.20, so the contours don’t settle it", "No volume: it needs four areas"]
}

test "an attempt keeps its own rock density, and changing that alone is work to ask about" {
  tab = open_eruption("Out to sea")
  type_rock_density(tab, "2700")
  keep_attempt(tab)
  type_rock_density(tab, "2300")
  expect dense_rock(tab) == millions("5.0 18.9 54.4 78.3")
  expect tab.texts(css(".as-dense-rock")) == [
    "66.7 million m³ of dense rock, at 2,700 kg/m³",
    "78.3 million m³ of dense rock, at 2,300 kg/m³",
  ]
  tab.click(in_row("Attempt 1", figure("", "Total dense-rock volume")))
  expect sum_lines(tab) == ["180,146,230,400 kg", "÷ 2,700 kg/m³", "= 66,720,826 m³"]
  expect tab.texts(css(".attempts .source")) == ["180 million tonnes", "2,700 kg/m³"]

  tab.click("Go back to attempt 1")
  expect dense_rock(tab)[3] == "78.3 million m³"
  tab.click("Discard and go on")
  expect dense_rock(tab)[3] == "66.7 million m³" and tab.value("Rock density in kg/m³") == "2700"
}

test "an attempt with no dense rock still gives its rock density" {
  tab = open_tab("/")
  tab.type("Density in kg/m³", "2501")
  keep_attempt(tab)
  tab.click("Weibull")
  expect tab.texts(css(".as-dense-rock"))
    == ["No dense rock: the ash is denser than rock of 2,500 kg/m³", "Rock density 2,500 kg/m³"]
}
