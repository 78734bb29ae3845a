test "the usual ways to write a row all read the same" {
  row = each(
    "2.5,120",
    "2.5\t120\r",
    "  2.5   120 ",
    "2,5; 120",
    "2.5 cm, 120 km²",
    "2.5cm 1.2e2km2",
  )
  expect areas(row) == Pasted { rows: [(2.5, 120.0)] }
}

test "a heading and blank lines are skipped, but still counted as lines" {
  pasted = areas("\nThickness (cm), Area (km2)\n10, 50\n\nten, fifty\n5, 200")
  expect pasted.rows == [(10.0, 50.0), (5.0, 200.0)]
  expect pasted.mistakes.map(it => it.line_number) == [5]
  expect not pasted.is_usable()
}

test "a row that could be misread is refused, even if it's the first" {
  row = each(
    "5\t1,200",
    "5, 1,200",
    "5 1,200",
    "0,5 120",
    "7 mm, 740",
    "0, 10",
    "5, -3",
    "5",
    "l0, 50",
    "5, NaN",
    "5, 1e999",
  )
  expect areas(row).rows == [] and areas(row).mistakes.size == 1
}

test "a heading that names other units, or the other order, is refused" {
  heading = each("thickness_mm, area", "T (cm)\tA (m²)", "Area, Thickness")
  expect areas("{heading}\n10, 50").mistakes.map(it => it.line_number) == [1]
}

test "a heading that says the numbers are something else holds back the paste" {
  heading = each(
    "Thickness (cm),Sqrt area (km)",
    "Isopach area (km2),Thickness (cm)",
    "Thickness (in),Area (sq mi)",
  )
  expect areas("{heading}\n10,7\n5,14\n1,30").mistakes.map(it => it.line_number) == [1]
}

test "a heading with north before east holds back the readings" {
  expect readings("Site,North,East,Depth\nSchool,6,3,14").mistakes.map(it => it.line_number) == [1]
}

test "a reading can be west of the vent, and can have no ash" {
  expect readings("Mill Lane, −3.5, 2, 0").rows
    == [Reading { site: "Mill Lane", place: point(-3.5, 2.0), depth: 0.0 }]
}

test "map coordinates aren't taken for distances from the vent" {
  expect not readings("A, 512000, 4190000, 3").is_usable()
  expect not readings("site, lon, lat, depth\nA, 14.9, 37.7, 3").is_usable()
}

test "no line after the first is silently left out" (text: Text) {
  whole = "1, 1\n{text}"
  pasted = areas(whole)
  expect pasted.rows.size + pasted.mistakes.size == whole.lines().count(it => not it.is_blank())
}

test "a paste can bring the contours up to a hundred, and no further" {
  expect areas("1, 1\n".repeat(93), existing: 7).is_usable()
  expect areas("1, 1\n".repeat(95), existing: 7).mistakes.map(it => it.line_number) == [94, 95]
}
