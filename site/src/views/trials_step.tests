import test_tabs { css, open_tab }
import ./driver { open_eruption, open_with_areas, type_limit }
import ./reader { figure, sum_lines }

with test_tabs

test "each trial has its own volume, change and bar, and the range spans them" {
  tab = open_tab("/")
  millions = [152, 164, 150, 151, 152, 153, 144, 170, 125, 198]
  expect tab.texts(figure(".trials table", "Total volume")) == millions.map(it => "{it} million m³")
  expect tab.texts(figure(".trials", "Change from the current answer"))
    == ["+8.1%", "−1.0%", "−0.3%", "+0.0%", "+0.8%", "−5.2%", "+12.2%", "−17.4%", "+30.5%"]
  expect tab.texts(css(".range .figure")) == ["125 million m³", "198 million m³"]

  bars = tab.bounding_boxes(css(".trials .scaled"))
  for i, volume in millions {
    expect (151.76 * bars[i].width / bars[0].width).is_near(F64(volume), 0.55)
  }
}

test "a trial's number shows that trial's arithmetic, and not the headline's" {
  tab = open_tab("/")
  tab.click(test_tabs.in_row("Without the 2 cm contour", figure("", "Total volume")))
  expect sum_lines(tab).last() == "= 143,905,646 m³"
  expect tab.texts(css(".arithmetic .basis")) == ["Without the 2 cm contour"]
  expect tab.is_visible("Rests on the 50, 20, 10, 5, 3 and 1 cm contours.")
  expect tab.count(css(".headline .source")) == 0 and tab.count(css(".dot.lit")) == 6
}

test "two contours have a range only if both a line and the power law give a volume" {
  tab = open_with_areas(["10, 50", "9, 400"])
  expect tab.count(css(".range .figure")) == 2
  tab.click("Power law")
  type_limit(tab, "Far", "100000")
  tab.click("One segment")
  expect tab.count(css(".range .figure")) == 0
  expect tab.has_text(css(".range"), "no volume at all")
}

test "every bar is marked at the current answer" {
  tab = open_tab("/")
  current = tab.bounding_boxes(css(".trials .scaled"))[0]
  marks = tab.bounding_boxes(css(".trials .benchmark"))
  expect marks.size == 10 and marks.all(it => it.x.is_near(current.x + current.width, 0.5))
}

test "Out to sea's range takes in every fit" {
  tab = open_eruption("Out to sea")
  expect tab.texts(css(".trials tbody tr > :first-child"))[5..]
    == ["With two segments", "With the power law", "With Weibull"]
  expect tab.texts(figure(".trials table", "Total volume"))[5..]
    == ["244 million m³", "304 million m³", "172 million m³"]
  expect tab.texts(css(".range .figure")) == ["172 million m³", "304 million m³"]
  expect tab.count(css(".trials table .caution")) == 0
}

test "a doubtful trial has a caution on its row, and one with no volume says why" {
  tab = open_eruption("Phoned in")
  tab.click(each("One segment", "Power law"))
  rows = tab.texts(css(".trials tbody tr"))
  for row in rows {
    is_sound = row.contains("Without the 7 cm") or row.contains("No volume")
    expect row.contains("Caution: check the 7 cm contour.") == not is_sound
  }

  expect rows.count(it => it.contains("105 million m³") and it.contains("Caution")) == 1
  expect rows.last()?.contains("No volume: its line doesn’t fall") == true
}

test "three areas have one row for a straight fit, and too few for Weibull" {
  tab = open_with_areas(["10, 49", "5, 196", "1, 900"])
  tab.click("Power law")
  expect tab.texts(css(".trials tbody tr > :first-child"))[4..]
    == ["With one segment", "With Weibull"]
  expect tab.texts(figure(".trials table", "Total volume"))[4..] == ["40.3 million m³"]
  expect tab.texts(css(".trials .muted")) == ["No volume: it needs four areas"]
}
