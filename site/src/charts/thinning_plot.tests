import random
import test_tabs { BrowserTab, css, open_tab }
import ../rules/geometry { Point, point }
import ../rules/helpers { inverse_square, steep_ended }
import ../views/driver {
  as_lines, correct_thickness, open_eruption, open_with_areas, replace_areas,
}
import ../views/reader { answer, coordinate, corners_of, figure }

with test_tabs

// Reads a spot off the plot by its printed axes, as a √area and a thickness to one decimal place.
fn read_off(tab: BrowserTab, selector: Str, x: Str, y: Str) -> (F64, F64) {
  spot = point(coordinate(tab, css(selector), x), coordinate(tab, css(selector), y))
  (root_area, thickness) = by_the_axes(tab, [spot])[0]
  (root_area.round_to(1), thickness.round_to(1))
}

fn by_the_axes(tab: BrowserTab, pixels: [Point]) -> List<(F64, F64)> {
  [zero, ten_km] = ["0", "10"].map(
    it => coordinate(tab, css(".plot .across text", text: it), "x")
  ) else {
    panic("no axis")
  }

  [one, ten_cm] = ["1", "10"].map(
    it => coordinate(tab, css(".plot .up text", text: it), "y")
  ) else {
    panic("no axis")
  }

  pixels.map(
    it => (10.0 * (it.x - zero) / (ten_km - zero), 10.0.pow((it.y - one) / (ten_cm - one)))
  )
}

test "the dots and the segments are where the axes say" {
  tab = open_tab("/")
  expect read_off(tab, "[aria-label^='The 5 cm'] .centre", "cx", "cy") == (21.3, 5.0)
  expect read_off(tab, ".segment.inner", "x1", "y1") == (7.0, 50.8)
  expect read_off(tab, ".segment.inner", "x2", "y2") == (17.1, 6.5)
  expect read_off(tab, ".segment.outer", "x1", "y1") == (17.1, 6.5)
  expect read_off(tab, ".segment.outer", "x2", "y2") == (43.0, 1.2)
  expect tab.count(css(".dot.outer")) == 4
}

test "the notes and equations give each segment's own numbers" {
  tab = open_tab("/")
  expect tab.texts(css(".plot .chart-note .figure")) == ["210 cm", "3.42 km", "10.5 km"]
  expect tab.texts(css(".equations .figure"))
    == ["210 cm", "0.202 per km", "20.3 cm", "0.0662 per km"]
  tab.click(figure(".plot", "Halving distance of the outer segment"))
  expect tab.count(css(".dot.lit")) == 7 and tab.count(css(".dot.lit.outer")) == 4
}

test "one segment goes through all of the contours" {
  tab = open_tab("/")
  tab.click("One segment")
  expect tab.count(css(".plot .segment")) == 1
  expect answer(tab)[0] == "125 million m³"
}

test "the plot still shows a segment that fails to thin" {
  tab = open_eruption("Phoned in")
  expect tab.has_text(css(".chart-note.outer"), "doesn’t thin with distance")
  expect answer(tab) == []
}

test "the page says so when there are too few contours for two segments" {
  tab = open_eruption("Out to sea")
  tab.click("Two segments")
  expect tab.is_visible("The outer segment spans only two contours, so nothing checks it.")
  tab.click("Drop the 8 cm contour")
  expect tab.has_text(css(".fit .callout"), "there’s only one for now")
}

test "the hatching and the dashes lie outside the contours, and each dash extends its own segment" {
  tab = open_tab("/")
  expect read_off(tab, ".extension:first-child", "x1", "y1").1.round() == 210.0
  expect read_off(tab, ".extension + .extension", "x2", "y2") == (56.0, 0.5)

  bands = tab.bounding_boxes(css(".plot .band"))
  dots = tab.bounding_boxes(css(".plot .halo")).map(it => it.x + it.width / 2.0)
  expect (bands[0].x + bands[0].width).is_near(dots[0], 0.1) and bands[1].x.is_near(dots[6], 0.1)
}

test "the segments are drawn to meet, even where their own contours' lines wouldn't" {
  tab = open_with_areas(as_lines(steep_ended))
  expect answer(tab) == ["151 million m³", "29%"]
  expect read_off(tab, ".segment.inner", "x2", "y2") == (13.3, 11.0)
  expect read_off(tab, ".segment.outer", "x1", "y1") == (13.3, 11.0)
  tab.press_in("Break between the segments", "end")
  expect answer(tab)[0] == "138 million m³"
  expect read_off(tab, ".segment.inner", "x2", "y2") == (45.0, 1.5)
  expect read_off(tab, ".segment.outer", "x1", "y1") == (45.0, 1.5)
}

fn labels_touching_an_axis(tab: BrowserTab) -> List<Text> {
  numbers = tab.bounding_boxes(css(".plot .axis text"))
  names = tab.texts(css(".dot-label"))
  var touching = List<Text>()
  for i, label in tab.bounding_boxes(css(".dot-label")) {
    touches = numbers.any(it => {
      max(it.x, label.x) <= min(it.x + it.width, label.x + label.width)
        and max(it.y, label.y) <= min(it.y + it.height, label.y + label.height)
    })

    if touches { touching.push(names[i]) }
  }

  touching
}

test "the labels of small inner contours keep clear of the axis's numbers" {
  tab = open_with_areas([
    "20, 20", "10, 170", "5, 900", "2, 9000", "1, 27000", "0.5, 47000", "0.25, 78000",
    "0.1, 130000", "0.05, 170000",
  ])
  tab.click("One segment")
  expect answer(tab)[0] == "1.19 km³" and tab.count(css(".dot-label")) == 9
  for width in [1280, 360] {
    tab.resize(width, 800)
    expect labels_touching_an_axis(tab) == []
  }
}

// The two columns of dots are at the plot's edges, and go through every thickness that's accepted.
test "no label touches a number of either axis, whatever its length and place" {
  set_time_limit(120s)
  thicknesses = List.filled_by(13, i => (0.001 * 4.64.powi(i)).to_fixed(8))
  tab = open_with_areas(
    thicknesses.flat_map(it => ["{it}, 0.001", "{it}, 510000000"]) + ["0.001, 100000000"]
  )
  for width in [1280, 820, 360] {
    tab.resize(width, 800)
    expect labels_touching_an_axis(tab) == []
  }
}

// How many times a note lies over a dot, a dot's label or another note.
fn count_covered(tab: BrowserTab) -> Int {
  marks = tab.bounding_boxes(css(".plot .halo, .plot .dot-label"))
  notes = tab.bounding_boxes(css(".plot .chart-note"))
  var covered = 0
  for i, note in notes {
    covered += (marks + notes[..i]).count(it => it.overlaps(note))
  }

  covered
}

test "no note hides a contour of Phoned in, and each dot can be selected" {
  tab = open_tab("/")
  tab.resize(each(1280, 390), 800)
  tab.click("Phoned in")
  tab.click("One segment")
  expect tab.count(css(".plot .chart-note:not(.below)")) == 2 and count_covered(tab) == 0
  for cm in ["30", "15", "8", "3", "1.5", "7"] {
    tab.click("The {cm} cm contour on the plot")
    expect tab.texts(css(".arithmetic h2")) == ["√area of the {cm} cm contour"]

    // On a phone, the arithmetic takes the lower half of the window until it's closed.
    tab.click("Close the arithmetic")
  }
}

test "however the dots are scattered, no note covers one, its label or another note" {
  set_time_limit(120s)
  tab = open_with_areas(["10, 50", "2, 400"])
  tab.resize(each(1280, 660), 800)
  var rng = random.new(7)
  for count in [2, 2, 4, 5, 6, 8, 12, 20, 100] {
    slope = 8.0 * rng.float() - 2.0
    rows = List.filled_by(count, _ => {
      along = rng.float()
      thickness = (3.0 + 3.0 * rng.float() - slope * along).exp()
      "{thickness.to_fixed(4)}, {(1.0 + 30.0 * along).powi(2).to_fixed(1)}"
    })

    replace_areas(tab, rows)
    for fit_kind in ["One segment", "Two segments"] {
      tab.click(fit_kind)
      expect tab.count(css(".plot .chart-note")) == 1 + tab.count(css(".plot .segment"))
      expect count_covered(tab) == 0
    }

    for (fit_kind, notes) in [("Power law", 3), ("Weibull", Int(count >= 4))] {
      tab.click(fit_kind)
      expect tab.count(css(".plot .chart-note")) == notes
      if notes > 0 { expect count_covered(tab) == 0 }
    }

    tab.click("One segment")
  }
}

test "a note that has no room goes below the plot, with its number" {
  set_time_limit(120s)
  tab = open_with_areas(List.filled_by(49, i => {
    "{(0.01 * 10.0.powi(i / 7) * 0.9.powi(i % 7)).to_fixed(5)}, {(10 * (i % 7) + 1).pow(2)}"
  }))

  tab.click("One segment")
  expect tab.count(css(".plot .chart-note.below .figure")) == 2 and count_covered(tab) == 0
}

test "the power law is drawn where the axes say, and is level inside its near limit" {
  tab = open_with_areas(as_lines(inverse_square))
  tab.click("Power law")
  stretches = [
    (".extension:first-child", 0.0, 2.0),
    (".segment", 2.0, 20.0),
    (".extension + .extension", 20.0, 26.0),
  ]
  for (selector, from, to) in stretches {
    spots = by_the_axes(tab, corners_of(tab, ".plot {selector}"))
    expect spots[0].0.is_near(from, 0.01) and spots[spots.size - 1].0.is_near(to, 0.01)
    expect spots.all(((x, cm)) => (cm * max(x, 1.0).powi(2)).is_near(400.0, 1.0))
  }

  expect read_off(tab, ".limit.near", "x1", "y1").0 == 1.0 and tab.count(css(".limit")) == 1
  expect tab.texts(css(".plot .chart-note .figure")) == ["1.00 km", "60.0 km", "400 cm", "2.00"]
  expect tab.has_text(css(".plot"), "The far limit, off the plot")
  expect tab.texts(css(".equations .figure")) == ["400 cm", "2.00"]
}

test "the Weibull curve is drawn where the axes say, with its parameters" {
  tab = open_eruption("Out to sea")
  tab.click("Weibull")
  expect answer(tab)[0] == "172 million m³"
  for within in [".plot .chart-note", ".equations"] {
    expect tab.texts(css("{within} .figure")) == ["1.72", "44.6 km", "7.47 cm"]
  }

  tab.click("Phoned in")
  correct_thickness(tab, "7", "0.7")
  tab.click("Weibull")
  for selector in [".extension:first-child", ".segment", ".extension + .extension"] {
    for (x, cm) in by_the_axes(tab, corners_of(tab, ".plot {selector}")).filter(it => it.0 > 1.0) {
      expect cm.is_near(
        9.3595 * (x / 13.737).pow(-1.16) * (-(x / 13.737).pow(0.84)).exp(),
        0.003 * cm,
      )
    }
  }
}
