import test_tabs { css, open_tab }
import ../rules/helpers { inverse_square }
import ./driver { as_lines, correct_thickness, open_eruption, open_with_areas }
import ./reader { answer, figure, sum_lines }

with test_tabs

test "each of the power law's portions shows the sum that gives it" {
  tab = open_with_areas(as_lines(inverse_square))
  tab.click("Power law")
  expect answer(tab)[0] == "36.8 million m³"
  tab.click(figure(".headline", "Between the contours: volume"))
  expect sum_lines(tab) == [
    "ln(20 km ÷ 2 km)", "× [(2 km)² × 400 cm", "× (2 km)^(−2)", "+ (20 km)² × 400 cm",
    "× (20 km)^(−2)]", "× 10,000", "= 18,420,681 m³",
  ]
  tab.click(figure(".headline", "Beyond the last contour: volume"))
  expect sum_lines(tab).last() == "= 8,788,898 m³"
  expect tab.texts(css(".plot .source")) == ["60.0 km", "400 cm", "2.00"]
  tab.click(figure(".headline", "Near the vent: volume"))
  expect sum_lines(tab).last() == "= 9,545,177 m³" and tab.count(css(".limit.near.lit")) == 1
}

test "Phoned in, once it's mended, has a volume under each fit" {
  tab = open_eruption("Phoned in")
  correct_thickness(tab, "7", "0.7")
  for (fit, millions) in [
    ("One segment", 31.8), ("Two segments", 33.2), ("Power law", 47.4), ("Weibull", 42.1),
  ] {
    tab.click(fit)
    expect answer(tab)[0] == "{millions} million m³"
  }

  expect tab.texts(css(".equations .figure")) == ["0.84", "13.7 km", "9.36 cm"]
  expect tab.texts(figure(".mass", "Total mass")) == ["46.3 million tonnes"]
  tab.click(figure(".headline", "Total volume"))
  expect sum_lines(tab) == ["11,982,352 m³", "+ 22,944,547 m³", "+ 7,125,907 m³", "= 42,052,806 m³"]

  tab.click(figure(".equations", "The Weibull curve’s n"))
  expect tab.texts(css(".counted .figure"))
    == ["0.0103041 at n = 0.83", "0.0103023 at n = 0.84", "0.0103897 at n = 0.85"]
  expect tab.count(css(".dot.lit")) == 6
}

test "Phoned in's slip gets a caution under the power law, and no volume under Weibull" {
  tab = open_eruption("Phoned in")
  tab.click("Power law")
  expect answer(tab)[0] == "105 million m³"
  expect tab.texts(css(".headline .caution"))
    == ["Caution: The 7 cm contour is no thinner than the one inside."]
  tab.click("Weibull")
  expect answer(tab) == [] and tab.has_text(css(".refusal"), "Weibull curve doesn’t fall")
  expect tab.texts(css(".equations .figure")) == ["0.48", "−0.297"]
  expect tab.count(css(".plot .segment")) == 1
}

test "April settles the Weibull curve only without its 2 cm contour" {
  tab = open_tab("/")
  tab.click("Weibull")
  refusal = tab.texts(css(".refusal"))
  expect answer(tab) == [] and tab.has_text(css(".refusal"), "n is 0.20")
  tab.click("Drop the 2 cm contour")
  expect answer(tab)[0] == "312 million m³" and tab.texts(css(".equations .figure"))[0] == "0.44"
  tab.click("Restore the 2 cm contour")
  expect answer(tab) == [] and tab.texts(css(".refusal")) == refusal
}

test "with too few areas for Weibull, she can still see them and choose another fit" {
  tab = open_with_areas(["10, 49", "5, 196", "1, 900"])
  tab.click("Weibull")
  expect tab.has_text(css(".refusal"), "needs four contours of different areas")
  expect tab.count(css(".dot")) == 3 and tab.count(css(".plot .segment")) == 0
  tab.click("Power law")
  expect answer(tab)[0] == "61.9 million m³" and not tab.has_text(css(".fit"), "nothing checks it")
  tab.click("Drop the 5 cm contour")
  expect tab.is_visible("The power law rests on only two contours, so nothing checks it.")
}

test "a power law that doesn't thin says so" {
  tab = open_with_areas(["1, 100", "2, 400", "3, 900", "4, 1600"])
  tab.click("Power law")
  expect answer(tab) == [] and tab.has_text(css(".refusal"), "its m isn’t above zero")
}

test "a power law that follows its contours poorly gets a caution" {
  tab = open_with_areas(["10, 1", "9, 400", "1, 441"])
  tab.click("Power law")
  expect answer(tab)[0] == "93.8 million m³"
  expect tab.texts(css(".headline .caution .figure")) == ["16,178,056 m³", "36,320,000 m³"]
  expect tab.has_text(css(".headline .caution"), "below the least")
}

test "each fit's typical miss is the same whichever is chosen, and shows its own sum" {
  tab = open_eruption("Out to sea")
  for fit in ["Weibull", "Power law", "Two segments", "One segment"] {
    tab.click(fit)
    expect tab.texts(css(".misses dt, .misses dd")) == [
      "One segment", "0.0108", "Two segments", "0.00932", "Power law", "0.0401", "Weibull",
      "0.0127",
    ]
  }

  tab.click(css(".misses .figure", text: "0.0401"))
  expect tab.texts(css(".arithmetic .basis")) == ["With the power law"]
  expect tab.count(css(".sum .figure")) == 4 and tab.count(css(".dot.lit")) == 4
}

test "only a fit that has a volume has a typical miss" {
  tab = open_eruption("Phoned in")
  expect tab.texts(css(".misses dt")) == ["One segment", "Power law"]
  expect tab.texts(css(".misses dd"))[1] == "0.592"
}

test "a fit that passes through every contour misses by nothing" {
  tab = open_with_areas(as_lines(inverse_square[..3]))
  expect tab.texts(css(".misses dt")) == ["One segment", "Power law"]
  expect tab.texts(css(".misses dd"))[1] == "0"
}

test "an inner segment that doesn't thin gets a note on the plot and under it, but no caution" {
  tab = open_with_areas(["100, 4", "99, 16", "95, 36", "60, 64", "20, 81", "5, 100"])
  tab.press_in("Break between the segments", "home")
  expect tab.texts(figure(".fit", "The break between the segments")) == ["4.00 km"]
  expect answer(tab)[0] == "65.0 million m³" and tab.count(css(".headline .caution")) == 0
  expect tab.texts(css(".fit .callout"))
    .has("The inner segment doesn’t thin with distance, so the near portion may be far too small.")
  expect tab.texts(css(".plot .chart-note")) == [
    "At the vent the line reaches 59.9 cm",
    "The inner segment doesn’t thin with distance",
    "The outer segment halves every 1.52 km",
  ]
}

test "a Weibull curve whose line doesn't fall says so in its note and its equation" {
  tab = open_with_areas(["1, 4", "2, 16", "4, 100", "8, 400"])
  tab.click("Weibull")
  expect answer(tab) == [] and tab.has_text(css(".refusal"), "Weibull curve doesn’t fall")
  expect tab.texts(css(".plot .chart-note")) == ["The Weibull curve n = 0.20, and never runs out"]
  expect tab.has_text(css(".equations"), "There’s no λ or θ, since the fall of its line is −9.17")
}
