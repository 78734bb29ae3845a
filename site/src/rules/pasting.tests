test "the usual ways to write a row all read the same" {
  row = each(
    "2.5,120",
    "2.5\t120\r",
    "  2.5   120 ",
    "2,5; 120",
    "2.5 cm, 120 km²",
    "2.5cm 1.2e2km2",
  )
  expect areas(row) == Pasted { rows: [(2.5, 120.0)] }
}

test "a comma after a lone zero can only be a decimal point" {
  expect areas("0,125; 120") == Pasted { rows: [(0.125, 120.0)] }
}

test "a heading and blank lines are skipped, but still counted as lines" {
  pasted = areas("\nThickness (cm), Area (km2)\n10, 50\n\nten, fifty\n5, 200")
  expect pasted.rows == [(10.0, 50.0), (5.0, 200.0)]
  expect pasted.mistakes.map(it => it.line_number) == [5]
  expect not pasted.is_usable()
}

test "a row that could be misread is refused, even if it's the first" {
  row = each(
    "5\t1,200",
    "5, 1,200",
    "5 1,200",
    "0,5 120",
    "7 mm, 740",
    "0, 10",
    "5, -3",
    "5",
    "l0, 50",
    "5, NaN",
    "5, 1e999",
  )
  expect areas(row).rows == [] and areas(row).mistakes.size == 1
}

test "a heading that names other units, or the other order, is refused" {
  heading = each("thickness_mm, area", "T (cm)\tA (m²)", "Area, Thickness")
  expect areas("{heading}\n10, 50").mistakes.map(it => it.line_number) == [1]
}

test "a heading that says the numbers are something else holds back the paste" {
  heading = each(
    "Thickness (cm),Sqrt area (km)",
    "Isopach area (km2),Thickness (cm)",
    "Thickness (in),Area (sq mi)",
  )
  expect areas("{heading}\n10,7\n5,14\n1,30").mistakes.map(it => it.line_number) == [1]
}

test "a heading of recognised names, with no units or the right ones, is skipped" {
  heading = each(
    "",
    "Thickness (cm),Area (km2)",
    "thickness,area",
    "THICKNESS AREA",
    "thickness_cm;area_km2",
    "Isopach thickness [cm]\tIsopach area [km²]",
    "Depth cm, Area (sq km)",
    "T/cm, A/km^2",
  )
  expect areas("{heading}\n10,49\n5,196\n1,900")
    == Pasted { rows: [(10.0, 49.0), (5.0, 196.0), (1.0, 900.0)] }
}

test "a heading of recognised names over readings is skipped" {
  heading = each(
    "Site,East,North,Depth",
    "Name,East (km),North (km),Depth (cm)",
    "Site name,east_km,north_km,Ash depth",
    "station east north thickness",
  )
  expect readings("{heading}\nSchool,6,3,14") == readings("School,6,3,14")
}

test "a heading is told from a bad row by its having no numbers" {
  (line, is_taken_for_heading) = each(
    ("Thickness (cm),√Area (km)", true),
    ("Thickness (cm),Area (km)", true),
    ("# T (in) A (mi2)", true),
    ("~10,~49", false),
    ("ten,49", false),
    ("10,49,7", false),
  )
  expect areas(line).mistakes[0].problem.contains("heading") == is_taken_for_heading
}

test "a heading with north before east holds back the readings" {
  expect readings("Site,North,East,Depth\nSchool,6,3,14").mistakes.map(it => it.line_number) == [1]
}

test "a reading can be west of the vent, and can have no ash" {
  expect readings("Mill Lane, −3.5, 2, 0").rows
    == [Reading { site: "Mill Lane", place: point(-3.5, 2.0), depth: 0.0 }]
}

test "map coordinates aren't taken for distances from the vent" {
  expect not readings("A, 512000, 4190000, 3").is_usable()
  expect not readings("site, lon, lat, depth\nA, 14.9, 37.7, 3").is_usable()
}

test "no line after the first is silently left out" (text: Text) {
  whole = "1, 1\n{text}"
  pasted = areas(whole)
  expect pasted.rows.size + pasted.mistakes.size == whole.lines().count(it => not it.is_blank())
}

test "a paste can bring the contours up to a hundred, and no further" {
  expect areas("1, 1\n".repeat(93), existing: 7).is_usable()
  expect areas("1, 1\n".repeat(95), existing: 7).mistakes.map(it => it.line_number) == [94, 95]
}

test "a paste can hold two thousand readings, and no more" {
  expect readings("A, 1, 1, 1\n".repeat(2001)).mistakes.map(it => it.line_number) == [2001]
}

// Builds on a right heading, so that one thing alone is wrong with it.
type Slip = before(Stray) | after(Stray) | instead(Stray) | extra(Stray) | swapped | missing

// No name or unit is made right by any of these.
type Stray = letters(u32) | sign(u8)

fn spelled(stray: Stray) -> Text {
  match stray {
    :letters(seed) => "q{seed.hex(1)}"
    :sign(choice) => ["√", "^½", "%", "log ", "(ft)", "²"][Int(choice) % 6]
  }
}

test "a heading is skipped only if every cell is right for its place" (
  is_areas: Bool,
  place: u8,
  slip: Slip,
) {
  var cells: List<Text> = if is_areas {
    ["Thickness (cm)", "Area"]
  } else {
    ["Site", "East (km)", "North", "Depth"]
  }

  expect mistakes_under(cells, is_areas) == []

  at = Int(place) % cells.size
  match slip {
    :before(stray) => cells[at] = spelled(stray) + cells[at]
    :after(stray) => cells[at] += spelled(stray)
    :instead(stray) => cells[at] = spelled(stray)
    :extra(stray) => cells.push(spelled(stray))
    :swapped => cells.swap(at, (at + 1) % cells.size)
    :missing => _ = cells.remove(at)
  }

  mistakes = mistakes_under(cells, is_areas)
  expect mistakes.map(it => it.line_number) == [2]
  expect mistakes[0].problem.contains("delete the heading")
}

fn mistakes_under(heading: [Text], is_areas: Bool) -> List<Mistake> {
  top = "\n{heading.join(",")}\n"
  if is_areas { areas("{top}10,49").mistakes } else { readings("{top}School,6,3,14").mistakes }
}

test "a spreadsheet's row with one empty cell isn't split at its number's comma" {
  row = each("2,5\t", "2,5", "\t1,200")
  expect areas("10\t50\n{row}").mistakes.map(it => it.line_number) == [2]
}

test "among decimal commas, a point may be a thousands mark" {
  expect areas("10\t450\n2,5\t1.200").mistakes.map(it => it.line_number) == [2]
}

test "what a refusal tells her to write is taken" {
  expect areas("2,5\t1.200").mistakes[0].problem.contains("1200 or 1.2000")
  expect areas("2,5\t1200\n3\t1.2000\n2, 5")
    == Pasted { rows: [(2.5, 1200.0), (3.0, 1.2), (2.0, 5.0)] }
}

test "a comma in a site's name isn't a decimal comma" {
  site = each("Mill, upper", "12 Mill Lane, Tolle", "Pits 1,2")
  expect readings("{site}\t1.125\t2\t3").rows.map(it => it.place.x) == [1.125]
}

// A cell's number is its digits times a power of ten, from 0.001 to 9,999.
type Digits = Int where 1 <= it <= 9999
type Places = Int where 0 <= it <= 3
type Cell { digits: Digits, places: Places }

fn Cell.value(self) -> F64 { F64(@digits) / F64(10.pow(@places)) }

fn written(cell: Cell?, decimal_mark: Str, thousands_mark: Str) -> Text {
  given = cell else return ""
  if given.places == 0 {
    return given.digits.with_commas().replace(",", thousands_mark)
  }

  given.value().to_fixed(given.places).replace(".", decimal_mark)
}

// The first row shows how the sheet is written. Without such a row, nothing could tell.
test "however a sheet is written, it's read as it was meant or held back" (
  rows: List<(Cell?, Cell?)>,
) {
  separator = each("\t", ";", " ")
  (decimal, thousands) = each((".", ""), (".", ","), (",", ""), (",", "."))
  for (thickness, area) in rows {
    cells = [written(thickness, decimal, thousands), written(area, decimal, thousands)]
    pasted = areas("20{decimal}5{separator}30\n{cells.join(separator)}")
    var meant: List<(F64?, F64?)> = [(20.5, 30.0)]
    if (thickness, area) != (none, none) { meant.push((thickness?.value(), area?.value())) }

    if pasted.is_usable() {
      expect pasted.rows.map(it => (some(F64(it.0)), some(F64(it.1)))) == meant
    } else {
      expect decimal == "," or cells.any(it => it.is_empty() or it.has(','))
    }
  }
}

test "an area with a thousands point is held back, though no decimal comma gives it away" {
  expect areas("10;1.200\n5;3.400\n2;9.800").mistakes.map(it => it.problem) == [
    "“1.200” could be 1200 or 1.2000. Write one of those.",
    "“3.400” could be 3400 or 3.4000. Write one of those.",
    "“9.800” could be 9800 or 9.8000. Write one of those.",
  ]
}

test "an area's thousands comma isn't answered with a thousands point" {
  expect areas("10;1,200").mistakes[0].problem.contains("1200 or 1.2000.")
  expect areas("10;{each("1200", "1.2000")}").is_usable()
}

test "a message doesn't offer a spelling that's out of range" {
  expect areas("150,000;5").mistakes.map(it => it.problem)
    == ["“150,000” could be misread. If you mean 150.000, write that."]
  expect areas("5;-1,200").mistakes.map(it => it.problem)
    == ["An area has to be from 0.001 to 510 million km²."]
}

test "a thickness or a reading with three decimal places is taken as it stands" {
  expect areas("1.125;40") == Pasted { rows: [(1.125, 40.0)] }
  expect readings("A;1.125;2;3").rows.map(it => it.place.x) == [1.125]
}

// A way to write a number, and what its point says about the paste.
type Point = no_point | ambiguous | decimal

table Spelling | digits: Str | point: Point {
  whole        | "1200"      | :no_point
  one_digit    | "1.200"     | :ambiguous
  three_digits | "153.938"   | :ambiguous
  signed       | "+12.500"   | :ambiguous
  four_digits  | "1485.451"  | :decimal
  zero_first   | "0.125"     | :decimal
  padded       | "01.125"    | :decimal
  no_digits    | ".125"      | :decimal
  two_places   | "3.40"      | :decimal
  four_places  | "1.2000"    | :decimal
  exponent     | "1.200e1"   | :decimal
}

type Spellings = List<(Spelling, Spelling)> where it.size <= 3

test "ambiguous areas hold back a paste, unless another number shows that a point is decimal" (
  rows: Spellings,
  has_units: Bool,
) {
  (cm, km2) = if has_units { (" cm", "km2") } else { ("", "") }
  separator = each("\t", ";", ",")
  pasted = areas(rows.map(it => "{it.0.digits}{cm}{separator}{it.1.digits}{km2}").join("\n"))

  is_shown = rows.any(it => it.0.point == :decimal or it.1.point == :decimal)
  for i, (_, area) in rows {
    is_held = pasted.mistakes.any(it => it.line_number == i + 1)
    expect is_held == (area.point == :ambiguous and not is_shown)
  }
}

// The spellings that a message tells her to write.
fn offered_by(problem: Str) -> List<Text> {
  words = (problem.cut_text("”").1 else "").words().list()
  words
    .filter(it => it.bytes.any(byte => byte.is_digit()))
    .map(it => Text(it[..it.size - Int(it.ends_with(".") or it.ends_with(","))]))
}

test "whichever spelling a message offers is taken in that cell, and means what the cell could" {
  row = each("_;5", "5;_", "5;_ km²", "A;_;2;3", "A;_;15000;3", "A;15000;_;3", "A;1;2;_")
  is_areas = not row.starts_with("A")
  var offers = 0
  for other in ["2", "2.5", "2,5"] {
    top = if is_areas { "{other};7" } else { "B;{other};1;1" }
    for whole in ["1", "-1", "15", "150", "1485", "600000"] {
      for ending in [",200", ".200", ",000", ",200e1", ".200e1"] {
        cell = whole + ending
        mistake = mistakes_in("{top}\n{row.replace("_", cell)}", is_areas).first() else continue
        meanings = ["", "."].map(mark => (whole + mark + ending[1..]).to_float())
        for spelling in offered_by(mistake.problem) {
          expect mistakes_in("{top}\n{row.replace("_", spelling)}", is_areas) == []
          expect meanings.has(spelling.replace(",", ".").to_float())
          offers += 1
        }
      }
    }
  }

  expect offers > 50
}

fn mistakes_in(text: Str, is_areas: Bool) -> List<Mistake> {
  if is_areas { areas(text).mistakes } else { readings(text).mistakes }
}
