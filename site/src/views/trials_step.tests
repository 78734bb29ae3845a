import test_tabs { css, open_tab }
import ./reader { figure, open_with_areas, sum_lines }

with test_tabs

test "each trial has its own volume, change and bar, and the range spans them" {
  tab = open_tab("/")
  millions = [152, 164, 150, 151, 152, 153, 144, 170, 125]
  expect tab.texts(figure(".trials table", "Total volume")) == millions.map(it => "{it} million m³")
  expect tab.texts(figure(".trials", "Change from the current answer"))
    == ["+8.1%", "−1.0%", "−0.3%", "+0.0%", "+0.8%", "−5.2%", "+12.2%", "−17.4%"]
  expect tab.texts(css(".range .figure")) == ["125 million m³", "170 million m³"]

  bars = tab.bounding_boxes(css(".trials .scaled"))
  for i, volume in millions {
    expect (151.76 * bars[i].width / bars[0].width).is_near(F64(volume), 0.55)
  }
}

test "a trial's number shows that trial's arithmetic, and not the headline's" {
  tab = open_tab("/")
  tab.click(test_tabs.in_row("Without the 2 cm contour", figure("", "Total volume")))
  expect sum_lines(tab).last() == "= 143,905,646 m³"
  expect tab.texts(css(".arithmetic .basis")) == ["Without the 2 cm contour"]
  expect tab.is_visible("Rests on the 50, 20, 10, 5, 3 and 1 cm contours.")
  expect tab.count(css(".headline .source")) == 0 and tab.count(css(".dot.lit")) == 6
}

test "two contours alone aren't given a range" {
  tab = open_with_areas(["10, 50", "2, 400"])
  expect tab.count(css(".range .figure")) == 0
  expect tab.has_text(css(".range"), "no volume at all")
}

test "every bar is marked at the current answer" {
  tab = open_tab("/")
  current = tab.bounding_boxes(css(".trials .scaled"))[0]
  marks = tab.bounding_boxes(css(".trials .benchmark"))
  expect marks.size == 9 and marks.all(it => it.x.is_near(current.x + current.width, 0.5))
}
