// Reads the rows of contours or readings that she gives in a paste dialog.
import ./geometry { point }
import ./numerals {
  Notation, Unreadable, digits_in, is_like_thousands, may_mark_thousands, value_of,
}
import ./study { Reading }
import ./units { Area, Depth, Thickness }

// Half of the way round the Earth.
const farthest_km = 20_000.0

// The trials take time that grows with the cube of the number of contours. If a paste could be
// any size, the wrong sheet would be saved, and would then freeze the page at every visit.
const most_contours = 100
const most_readings = 2000

// What a heading may call a column, and how it may write the unit. README.md lists these too.
type Column { title: Text, names: List<Text>, units: List<Text> = [] }

const area_columns: List<Column> = [
  Column {
    title: "Thickness (cm)",
    names: ["thickness", "isopach thickness", "depth", "t"],
    units: ["cm"],
  },
  Column {
    title: "Area (km²)",
    names: ["area", "isopach area", "a"],
    units: ["km²", "km2", "km^2", "sq km"],
  },
]

const reading_columns: List<Column> = [
  Column { title: "Site", names: ["site", "name", "site name", "station"] },
  Column { title: "East (km)", names: ["east"], units: ["km"] },
  Column { title: "North (km)", names: ["north"], units: ["km"] },
  Column { title: "Depth (cm)", names: ["depth", "ash depth", "thickness"], units: ["cm"] },
]

pub data Mistake { key line_number: Int, problem: Text }

pub data Pasted<T> { rows: List<T> = [], mistakes: List<Mistake> = [] }

pub fn Pasted.is_usable(self) -> Bool { @mistakes.is_empty() and not @rows.is_empty() }

// Each line that isn't blank gives a row or a mistake, apart from one at most, which is for a
// heading.
pub spec fn Pasted.accounts_for(self, text: Str) -> Bool {
  0 <= text.lines().count(it => not it.is_blank()) - @rows.size - @mistakes.size <= 1
}

// How a paste is written. One row alone may not show that.
type Style { is_split_at_commas: Bool, notation: Notation, area_notation: Notation }

fn style_of(text: Str) -> Style {
  rows = text.lines().filter(line => not is_heading(cells_of(line)))
  is_split_at_commas = not rows.any(line => has_other_separator(line))
  if rows.any(line => cells_of(line).any(cell => has_decimal_comma(cell))) {
    return Style { is_split_at_commas, notation: :decimal_commas, area_notation: :decimal_commas }
  }

  is_point_decimal = rows.any(line => cells_of(line).any(cell => has_decimal_point(cell)))
  Style { is_split_at_commas, notation: :plain, area_notation: :large(is_point_decimal) }
}

fn has_other_separator(line: Str) -> Bool {
  line.has('\t') or line.has(';') or (not line.has(',') and cells_of(line).size > 1)
}

fn has_decimal_comma(cell: Str) -> Bool {
  is_before_a_digit = cell.bytes.cut(',').1?.first() is some('0'..='9')
  is_like_a_number(cell) and is_before_a_digit and not may_mark_thousands(cell, ',')
}

// Only areas ask this, so a reading's units aren't among these.
fn has_decimal_point(cell: Str) -> Bool {
  ["cm", "km²", "km2"].any(unit => {
    digits = digits_in(cell, unit)
    digits.has('.') and digits.to_float() is not none and not is_like_thousands(digits)
  })
}

// `existing` is the number of contours that these would join.
pub fn areas(text: Str, existing: Int = 0) -> Pasted<(Thickness, Area)> {
  claim result.rows.is_empty() or existing + result.rows.size <= 100
  claim result.accounts_for(text)

  read_lines(
    text,
    area_columns,
    most_contours - existing,
    (cells, style) => read_area(cells, style),
  )
}

pub fn readings(text: Str) -> Pasted<Reading> {
  claim result.rows.size <= 2000
  claim result.accounts_for(text)

  read_lines(text, reading_columns, most_readings, (cells, style) => read_reading(cells, style))
}

fn read_area(cells: [Text], style: Style) -> (Thickness, Area) {
  [typed_thickness, typed_area] = cells
    else fail Unreadable { problem: "Give two numbers: a thickness, and then an area." }

  cm = style.notation.number(typed_thickness, "cm", it => Thickness.of(it) is not none)
  thickness = Thickness.of(cm)
    else fail Unreadable { problem: "A thickness has to be from 0.001 to 100,000 cm." }

  km2 = style.area_notation.number(
    typed_area.replace("km2", "km²"),
    "km²",
    it => Area.of(it) is not none,
  )
  area = Area.of(km2)
    else fail Unreadable { problem: "An area has to be from 0.001 to 510 million km²." }
  (thickness, area)
}

fn read_reading(cells: [Text], style: Style) -> Reading {
  [site, east, north, typed_depth] = cells
    else fail Unreadable { problem: "Give a site’s name, its km east, its km north and its depth." }

  // A north that can't be read gets its own message, once the east has been read.
  least_north = value_of(digits_in(north, "km")) else 0.0
  x = style.notation.number(east, "km", it => is_on_earth(it, least_north))
  y = style.notation.number(north, "km", it => is_on_earth(x, it))
  if not is_on_earth(x, y) {
    fail Unreadable { problem: "Give the site’s place in km from the vent." }
  }

  depth = Depth.of(style.notation.number(typed_depth, "cm", it => Depth.of(it) is not none))
    else fail Unreadable { problem: "A depth has to be from 0 to 100,000 cm." }
  Reading { site, place: point(x, y), depth }
}

fn is_on_earth(east: F64, north: F64) -> Bool { point(east, north).length() <= farthest_km }

fn read_lines<T: Owned>(
  text: Str,
  columns: [Column],
  room: Int,
  read_row: fn([Text], Style) -> T fails Unreadable,
) -> Pasted<T> {
  claim result.rows.size <= max(room, 0) and result.accounts_for(text)

  style = style_of(text)
  var pasted = Pasted<T> {}, is_first = true
  for index, line in text.lines() {
    invariant 0
      <= text.lines()[..index].count(it => not it.is_blank())
        - pasted.rows.size
        - pasted.mistakes.size
      <= Int(not is_first)

    if line.is_blank() { continue }
    if pasted.rows.size >= room {
      problem = "The page has room for only {max(room, 0).with_commas()} of these."
      pasted.mistakes.push(Mistake { line_number: index + 1, problem })
      continue
    }

    cells = cells_of(line)
    {
      if is_first and is_heading(cells) {
        check_heading(cells, columns)
      } else {
        style.check_commas(line, cells)
        pasted.rows.push(read_row(cells, style))
      }
    } catch e {
      pasted.mistakes.push(Mistake { line_number: index + 1, problem: e.problem })
    }

    is_first = false
  }

  pasted
}

fn cells_of(line: Str) -> List<Text> {
  row = line.trim()
  separator = ["\t", ";", ","].first_where(it => row.contains(it))
    else return row.words().list().map(word => Text(word))

  row.split_text(separator).list().map(cell => Text(cell.trim()))
}

// Among rows that are split some other way, “2,5” may be all that's left of one with an empty cell.
fn Style.check_commas(self, line: Str, cells: [Text]) {
  [first, second] = cells else return
  if @is_split_at_commas or line.trim() != "{first},{second}" { return }

  fail Unreadable {
    problem: "“{first},{second}” could be one number. If it’s two, put a space after the comma.",
  }
}

fn is_heading(cells: [Text]) -> Bool { not cells.any(cell => is_like_a_number(cell)) }

// Signs don't decide this, so “√area” is a word and “~5” is a number, though a bad one.
fn is_like_a_number(cell: Str) -> Bool {
  cell.bytes.first_where(it => it is 'a'..='z' | 'A'..='Z' | '0'..='9') is some('0'..='9')
}

// A heading is skipped only if it says just what the numbers below it will be taken for.
fn check_heading(cells: [Text], columns: [Column]) {
  var is_expected = cells.size == columns.size
  for i, cell in cells { is_expected = is_expected and columns[i].is_named_by(cell) }
  if is_expected { return }

  fail Unreadable {
    problem: "The columns have to be {columns.map(it => it.title).join(", ")}, in that order. "
      + "Nothing is converted. If your numbers are already so, you can delete the heading.",
  }
}

fn Column.is_named_by(self, cell: Str) -> Bool {
  var endings: List<Text> = [""]
  for unit in @units {
    endings.extend([unit, "({unit})", "[{unit}]", "_{unit}", "/{unit}"])
  }

  written = squeezed(cell)
  @names.any(name => endings.any(ending => written == squeezed(name + ending)))
}

fn squeezed(text: Str) -> Text { text.lower_ascii().replace(" ", "") }
