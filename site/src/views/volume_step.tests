import test_tabs { BrowserTab, css, open_tab, wait }
import ../rules/helpers { inverse_square, mended }
import ../rules/strokes { enclosed }
import ./driver {
  as_lines, correct_thickness, open_eruption, open_with_areas, replace_areas, type_limit,
  type_rock_density,
}
import ./reader {
  answer, april_answer, coordinate, corners_of, dense_rock, figure, millions, sum_lines,
}

with test_tabs

test "the portions add up to the total" {
  tab = open_tab("/")
  expect tab.texts(css(".volume .big-sum .figure"))
    == ["42 million m³", "89 million m³", "21 million m³", "152 million m³"]
  expect tab.texts(css(".volume .chart-note"))
    == ["Near the vent 28%", "Between the contours 58%", "Beyond the last contour 14%"]
}

test "the headline, the sum and the margin agree on what's extrapolated" {
  tab = open_tab("/")
  expect tab.texts(css(".portions dt, .portions dd")) == [
    "Near the vent", "42 million m³ · 28%", "Extrapolated",
    "Between the contours", "89 million m³ · 58%", "Measured",
    "Beyond the last contour", "21 million m³ · 14%", "Extrapolated",
  ]
  expect tab.texts(css(".volume .big-sum .extrapolated .figure"))
    == ["42 million m³", "21 million m³"]
  expect tab.texts(css(".tally .figure")) == april_answer
}

test "a mass that's too large for a float to hold is still exact" {
  tab = open_with_areas(["400, 810000", "180, 2890000"])
  tab.type("Density in kg/m³", "2999")
  tab.click(figure(".mass", "Total mass"))
  expect sum_lines(tab) == ["19,717,310,260,697 m³ × 2,999 kg/m³", "= 59,132,213,471,830,303 kg"]
}

test "the bar and the chart give each portion its true share of the ink" {
  tab = open_tab("/")
  zones = ["near", "measured", "distant"]
  areas = zones.map(zone => enclosed(corners_of(tab, ".volume-chart .{zone}")))
  widths = zones.map(zone => tab.bounding_box(css(".headline .bar .{zone}")).width)
  for i, share in [0.2796, 0.5843, 0.1361] {
    expect (widths[i] / widths.sum()).is_near(share, 0.001)

    // The chart leaves off the far end of the tail.
    expect (areas[i] / areas.sum()).is_near(share, 0.003)
  }

  expect tab.count(css(".headline .hatched:is(.near, .distant)")) == 2
  expect tab.count(css(".headline .hatched")) == 2
}

test "her density changes the mass, and not the volume" {
  tab = open_tab("/")
  expect tab.texts(figure(".mass", "Total mass")) == ["144 million tonnes"]
  tab.type("Density in kg/m³", "1200")
  tab.click(figure(".mass", "Total mass"))
  expect tab.texts(figure(".mass", "Total mass")) == ["182 million tonnes"]
  expect sum_lines(tab) == ["151,759,435 m³ × 1,200 kg/m³", "= 182,111,322,000 kg"]
  expect answer(tab) == april_answer
}

test "a density that no ash has is turned down" {
  tab = open_tab("/")
  tab.type("Density in kg/m³", each("", "1.2", "-5", "90000"))
  tab.press("tab")
  expect tab.value("Density in kg/m³") == "950"
  expect tab.texts(figure(".mass", "Total mass")) == ["144 million tonnes"]
}

test "with no volume, there's none anywhere on the page, even in a sum that was open" {
  tab = open_eruption("Phoned in")
  tab.click("Drop the 7 cm contour")
  tab.click(figure(".headline", "Between the contours: volume"))
  tab.click(css(".sum .figure:first-child"))
  expect tab.has_text(css("main"), " m³") and tab.has_text(css("main"), "tonnes")
  tab.click("Restore the 7 cm contour")
  expect not tab.has_text(css("main"), " m³") and not tab.has_text(css("main"), "tonnes")
}

fn expect_ink(tab: BrowserTab, cubic_metres: [F64]) {
  areas =
    ["near", "measured", "distant"].map(zone => enclosed(corners_of(tab, ".volume-chart .{zone}")))
  for i, area in areas {
    expect (area / areas.sum()).is_near(cubic_metres[i] / cubic_metres.sum(), 0.001)
  }
}

// The cubic metres in the total's sum, which has to be showing.
fn summed_portions(tab: BrowserTab) -> List<F64> {
  sum_lines(tab)[..3]
    .map(it => it.words().list().filter_map(word => word.replace(",", "").to_float())[0])
}

test "the chart follows the power law between its limits" {
  tab = open_with_areas(as_lines(inverse_square))
  tab.click("Power law")
  expect_ink(tab, [9_545_177.0, 18_420_681.0, 8_788_898.0])
  type_limit(tab, "Near", "3")
  type_limit(tab, "Far", "15")
  expect_ink(tab, [4_000_000.0, 18_420_681.0, 0.0])
  expect tab.count(css(".volume-chart .key > span")) == 3

  // That's 400 × (1 + 2 ln 2,000) inside, and 800 ln 25 as far as the chart goes.
  type_limit(tab, "Near", "0.001")
  type_limit(tab, "Far", "100000")
  expect_ink(tab, [64_807_220.0, 18_420_681.0, 25_751_007.0])
  expect tab.texts(css(".volume-chart .key > span"))[3..] == [
    "The spike at the vent is drawn as a block of the same volume.",
    "The ash runs on past the right edge.",
  ]
}

test "the chart follows the Weibull curve, even where it has no top" {
  tab = open_with_areas(as_lines(mended))
  tab.click("Weibull")

  // The chart leaves off the last 5% of the tail.
  expect_ink(tab, [11_982_352.0, 22_944_547.0, 0.95 * 7_125_907.0])
  expect tab.has_text(css(".volume-chart .key"), "The spike at the vent")

  tab.click("Out to sea")
  tab.click("Weibull")
  tab.click(figure(".headline", "Total volume"))
  [near, measured, distant] = summed_portions(tab) else panic("no sum")
  expect_ink(tab, [near, measured, 0.95 * distant])
  expect not tab.has_text(css(".volume-chart .key"), "The spike at the vent")
}

test "all three portions are easy to see under Weibull's spike" {
  tab = open_tab("/")
  tab.resize(each(360, 1280), 800)
  tab.click("Drop the 2 cm contour")
  tab.click("Weibull")
  expect answer(tab)[0] == "312 million m³"

  axis = css(".volume-chart .across > line:first-child")
  (left, right) = (coordinate(tab, axis, "x1"), coordinate(tab, axis, "x2"))
  outermost = coordinate(tab, css(".contour-mark:last-of-type"), "cx")
  expect outermost - left >= (right - left) / 5.0

  shapes = ["near", "measured", "distant"].map(zone => corners_of(tab, ".volume-chart .{zone}"))
  heights =
    shapes.map(corners => corners[0].y - (corners.map(it => it.y).min() else panic("no corners")))
  tallest = heights.max() else panic("no shapes")
  expect heights[1] >= tallest / 5.0 and heights[2] >= tallest / 10.0
  expect shapes[2][0].x == outermost

  // The chart leaves off the last 5% of the tail.
  tab.click(figure(".headline", "Total volume"))
  [near, measured, distant] = summed_portions(tab) else panic("no sum")
  expect_ink(tab, [near, measured, 0.95 * distant])
  expect tab.texts(css(".volume-chart .key > span"))[3..] == [
    "The spike at the vent isn’t levelled, but spread out by stretching the scale there.",
    "The ash runs on past the right edge.",
  ]

  // The ticks are on the same scale as the outermost contour, at 43.0 km, where n is 0.44.
  labels = tab.texts(css(".volume-chart .across text:not(.axis-title)"))
  expect labels.size >= 4
  for i, label in labels {
    km = label.to_float() else panic("not a number")
    x = coordinate(tab, css(".volume-chart .across text:nth-of-type({i + 1})"), "x")
    expect (x - left).is_near((outermost - left) * (km / 43.0).pow(0.44), 1.0)
  }
}

fn volume_and_mass(tab: BrowserTab) -> List<Text> { tab.texts(css(".mass > .big-sum .figure")) }

test "dense rock has its three portions and its total, and each shows its sum" {
  tab = open_eruption("Out to sea")
  expect volume_and_mass(tab) == ["225 million m³", "180 million tonnes"]
  expect tab.value("Rock density in kg/m³") == "2500"
  expect dense_rock(tab) == millions("4.6 17.4 50.1 72.1")
  expect tab.texts(css(".dense-rock .extrapolated .figure")) == millions("4.6 50.1")

  for (title, sum, result) in [
    ("Near the vent: dense-rock volume", "14,310,297 m³ × 800 kg/m³", "= 4,579,295 m³"),
    ("Between the contours: dense-rock volume", "54,379,518 m³ × 800 kg/m³", "= 17,401,446 m³"),
    ("Beyond the last contour: dense-rock volume", "156,492,973 m³ × 800 kg/m³", "= 50,077,751 m³"),
    ("Total dense-rock volume", "180,146,230,400 kg", "= 72,058,492 m³"),
  ] {
    tab.click(figure(".dense-rock", title))
    expect sum_lines(tab) == [sum, "÷ 2,500 kg/m³", result]
  }
}

test "a dense-rock volume lights its sources" {
  tab = open_eruption("Out to sea")
  lit_fields = css(".mass .lit .term-label")
  expect tab.count(lit_fields) == 0

  tab.click(figure(".dense-rock", "Beyond the last contour: dense-rock volume"))
  expect tab.texts(lit_fields) == ["Density in kg/m³", "Rock density in kg/m³"]
  expect tab.texts(css(".volume .source")) == ["157 million m³"]
  expect tab.count(css(".portion.distant.lit")) == 1 and tab.count(css(".dot.lit")) == 4

  tab.click(figure(".dense-rock", "Total dense-rock volume"))
  expect tab.texts(lit_fields) == ["Rock density in kg/m³"]
  expect tab.texts(css(".mass .source")) == ["180 million tonnes"]
}

test "the rock density changes only the dense rock, and a bad one gets a message and no Undo" {
  tab = open_eruption("Out to sea")
  type_rock_density(tab, "2700")
  saved = tab.stored(:local, "notebooks")
  for i, typed in ["1999", "3301", "2500.5", "basalt", ""] {
    expect not tab.screen().contains("from 2,000 to 3,300")
    tab.type("Rock density in kg/m³", typed)
    tab.press(if i % 2 == 0 { "enter" } else { "tab" })
    expect tab.screen().contains("a whole number from 2,000 to 3,300 kg/m³. It hasn’t changed.")
    expect tab.value("Rock density in kg/m³") == "2700" and tab.stored(:local, "notebooks") == saved
    tab.click("Dismiss")
    wait(1s)
  }

  expect dense_rock(tab) == millions("4.2 16.1 46.4 66.7")
  expect volume_and_mass(tab) == ["225 million m³", "180 million tonnes"]
  tab.click("Undo")
  expect tab.value("Rock density in kg/m³") == "2500" and dense_rock(tab)[3] == "72.1 million m³"
}

test "the rock density outlasts a drop and a reload, and stays with its own eruption" {
  tab = open_tab("/")
  type_rock_density(tab, "2700")
  expect dense_rock(tab) == millions("14.9 31.2 7.3 53.4")
  tab.click("Drop the 2 cm contour")
  expect dense_rock(tab) == millions("14.9 30.3 5.4 50.6")
  tab.reload()
  expect tab.value("Rock density in kg/m³") == "2700"
  tab.click("Restore the 2 cm contour")
  expect dense_rock(tab) == millions("14.9 31.2 7.3 53.4")
  tab.click("Out to sea")
  expect tab.value("Rock density in kg/m³") == "2500"
}

test "dense rock has the unit that suits its own size" {
  tab = open_with_areas(["10, 2500", "5, 10000", "1, 40000"])
  expect answer(tab)[0] == "1.87 km³" and dense_rock(tab) == millions("136 474 139 749")
}

test "ash that's as dense as the rock is its own dense rock, and denser ash has none" {
  tab = open_with_areas(as_lines(inverse_square))
  tab.type("Density in kg/m³", "2500")
  tab.press("enter")
  expect tab.texts(css(".volume .big-sum .figure")) == millions("6.7 18.0 3.9 28.6")
  expect dense_rock(tab) == millions("6.7 18.0 3.9 28.6")

  tab.click(figure(".dense-rock", "Total dense-rock volume"))
  tab.type("Density in kg/m³", "2501")
  tab.press("enter")
  expect dense_rock(tab) == [] and sum_lines(tab) == []
  expect tab.has_text(
    css(".dense-rock"),
    "the ash, at 2,501 kg/m³, is denser than the rock, at 2,500 kg/m³",
  )
  expect volume_and_mass(tab) == ["28.6 million m³", "71.5 million tonnes"]

  type_rock_density(tab, "2,501")
  expect dense_rock(tab) == millions("6.7 18.0 3.9 28.6")
}

test "there's no dense rock until there's a volume, which may be a curve's" {
  tab = open_eruption("Phoned in")
  expect tab.count(css("[aria-description*='dense-rock']")) == 0
  correct_thickness(tab, "7", "0.7")
  tab.click("Weibull")
  expect dense_rock(tab) == millions("5.3 10.1 3.1 18.5")
}

test "a total that rounds up to a power of ten gains a figure as ash, but not as dense rock" {
  tab = open_with_areas(["20, 100", "5, 515"])
  tab.type("Density in kg/m³", "2500 kg/m³")
  tab.press("tab")
  expect tab.value("Density in kg/m³") == "2500"
  expect tab.texts(css(".volume .big-sum .figure")) == millions("29.8 41.0 29.2 100.0")
  expect dense_rock(tab) == millions("30 41 29 100")

  replace_areas(tab, ["200, 100", "50, 515"])
  expect answer(tab)[0] == "1,000 million m³"
  expect dense_rock(tab) == ["0.30 km³", "0.41 km³", "0.29 km³", "1.00 km³"]
}
