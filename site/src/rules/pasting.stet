// Reads contours or readings that are pasted from a spreadsheet or typed from a notebook. A number
// that could be read in two ways is refused, since a guess could be out by a factor of a thousand.
import unicode
import ./geometry { point }
import ./study { Reading }
import ./units { Area, Density, Depth, RockDensity, Thickness, TypedLimit }

// Half of the way round the Earth.
const farthest_km = 20_000.0

// The trials take time that grows with the cube of the number of contours. If a paste could be
// any size, the wrong sheet would be saved, and would then freeze the page at every visit.
const most_contours = 100
const most_readings = 2000

// What a heading may call a column, and how it may write the unit. README.md lists these too.
type Column { title: Text, names: List<Text>, units: List<Text> = [] }

const area_columns: List<Column> = [
  Column {
    title: "Thickness (cm)",
    names: ["thickness", "isopach thickness", "depth", "t"],
    units: ["cm"],
  },
  Column {
    title: "Area (km²)",
    names: ["area", "isopach area", "a"],
    units: ["km²", "km2", "km^2", "sq km"],
  },
]

const reading_columns: List<Column> = [
  Column { title: "Site", names: ["site", "name", "site name", "station"] },
  Column { title: "East (km)", names: ["east"], units: ["km"] },
  Column { title: "North (km)", names: ["north"], units: ["km"] },
  Column { title: "Depth (cm)", names: ["depth", "ash depth", "thickness"], units: ["cm"] },
]

pub data Mistake { key line_number: Int, problem: Text }

pub data Pasted<T> { rows: List<T> = [], mistakes: List<Mistake> = [] }

pub fn Pasted.is_usable(self) -> Bool { @mistakes.is_empty() and not @rows.is_empty() }

// Each line that isn't blank gives a row or a mistake, apart from one at most, which is for a
// heading.
pub spec fn Pasted.accounts_for(self, text: Str) -> Bool {
  0 <= text.lines().count(it => not it.is_blank()) - @rows.size - @mistakes.size <= 1
}

pub data Unreadable { problem: Text }

// How a paste is written. One row alone may not show that.
type Style { is_split_at_commas: Bool, has_decimal_commas: Bool, has_decimal_points: Bool }

fn style_of(text: Str) -> Style {
  rows = text.lines().filter(line => not is_heading(cells_of(line)))
  Style {
    is_split_at_commas: not rows.any(line => has_other_separator(line)),
    has_decimal_commas: rows.any(line => cells_of(line).any(cell => has_decimal_comma(cell))),
    has_decimal_points: rows.any(line => cells_of(line).any(cell => has_decimal_point(cell))),
  }
}

fn has_other_separator(line: Str) -> Bool {
  line.has('\t') or line.has(';') or (not line.has(',') and cells_of(line).size > 1)
}

fn has_decimal_comma(cell: Str) -> Bool {
  is_before_a_digit = cell.bytes.cut(',').1?.first() is some('0'..='9')
  is_like_a_number(cell) and is_before_a_digit and not may_mark_thousands(cell, ',')
}

// Only areas ask this, so a reading's units aren't among these.
fn has_decimal_point(cell: Str) -> Bool {
  ["cm", "km²", "km2"].any(unit => {
    digits = digits_in(cell, unit)
    digits.has('.') and digits.to_float() is not none and not is_like_thousands(digits)
  })
}

// One to three digits that don't start with 0, a point, and exactly three more, as in 1.200.
fn is_like_thousands(digits: Str) -> Bool {
  unsigned = digits.strip_prefix("+") else digits
  (whole, some(rest)) = unsigned.bytes.cut('.') else return false
  1 <= whole.size <= 3
    and whole[0] != '0'
    and rest.size == 3
    and [whole, rest].all(part => part.all(it => it.is_digit()))
}

// As the comma may in 1,200, but not in 1,25 or 0,125.
fn may_mark_thousands(digits: Str, mark: u8) -> Bool {
  (whole, some(rest)) = digits.bytes.cut(mark) else return false
  whole.any(it => it is '1'..='9') and rest.skip(0, ascii_set("0123456789")) == 3
}

// `existing` is the number of contours that these would join.
pub fn areas(text: Str, existing: Int = 0) -> Pasted<(Thickness, Area)> {
  claim result.rows.is_empty() or existing + result.rows.size <= 100
  claim result.accounts_for(text)

  read_lines(
    text,
    area_columns,
    most_contours - existing,
    (cells, style) => read_area(cells, style),
  )
}

pub fn readings(text: Str) -> Pasted<Reading> {
  claim result.rows.size <= 2000
  claim result.accounts_for(text)

  read_lines(text, reading_columns, most_readings, (cells, style) => read_reading(cells, style))
}

// One of the power law's limits as she types it, which is none if it's blank.
pub fn limit(text: Str) -> TypedLimit? fails Unreadable {
  if text.is_blank() { return none }
  TypedLimit.of(style_of("").number(text.trim(), "km", it => TypedLimit.of(it) is not none))
    else fail Unreadable { problem: "A limit has to be a √area from 0.001 to 100,000 km." }
}

pub fn density(text: Str) -> Density? { Density.of(try whole_density(text)) }

pub fn rock_density(text: Str) -> RockDensity? { RockDensity.of(try whole_density(text)) }

// A density as she types it, in the digits of any script. It's a whole number, so a comma can only
// mark its thousands.
fn whole_density(text: Str) -> Int? {
  var digits = ""
  for sign in digits_in(unicode.trim(text), "kg/m³").chars {
    digits.add(if unicode.digit_value(sign) is some(digit) { "{digit}" } else { "{sign}" })
  }

  plain = match digits.cut(',') {
    (thousands, some(rest)) if rest.size == 3 => "{thousands}{rest}"
    else => digits
  }

  plain.to_int()
}

fn read_area(cells: [Text], style: Style) -> (Thickness, Area) {
  [thickness, area] = cells
    else fail Unreadable { problem: "Give two numbers: a thickness, and then an area." }
  (
    Thickness.of(style.number(thickness, "cm", it => Thickness.of(it) is not none))
      else fail Unreadable { problem: "A thickness has to be from 0.001 to 100,000 cm." },
    Area.of(
      style.number(area.replace("km2", "km²"), "km²", it => Area.of(it) is not none, is_area: true)
    ) else fail Unreadable { problem: "An area has to be from 0.001 to 510 million km²." },
  )
}

fn read_reading(cells: [Text], style: Style) -> Reading {
  [site, east, north, typed_depth] = cells
    else fail Unreadable { problem: "Give a site’s name, its km east, its km north and its depth." }

  // A north that can't be read gets its own message, once the east has been read.
  least_north = value_of(digits_in(north, "km")) else 0.0
  x = style.number(east, "km", it => is_on_earth(it, least_north))
  y = style.number(north, "km", it => is_on_earth(x, it))
  if not is_on_earth(x, y) {
    fail Unreadable { problem: "Give the site’s place in km from the vent." }
  }

  depth = Depth.of(style.number(typed_depth, "cm", it => Depth.of(it) is not none))
    else fail Unreadable { problem: "A depth has to be from 0 to 100,000 cm." }
  Reading { site, place: point(x, y), depth }
}

fn is_on_earth(east: F64, north: F64) -> Bool { point(east, north).length() <= farthest_km }

fn read_lines<T: Owned>(
  text: Str,
  columns: [Column],
  room: Int,
  read_row: fn([Text], Style) -> T fails Unreadable,
) -> Pasted<T> {
  claim result.rows.size <= max(room, 0) and result.accounts_for(text)

  style = style_of(text)
  var pasted = Pasted<T> {}, is_first = true
  for index, line in text.lines() {
    invariant 0
      <= text.lines()[..index].count(it => not it.is_blank())
        - pasted.rows.size
        - pasted.mistakes.size
      <= Int(not is_first)

    if line.is_blank() { continue }
    if pasted.rows.size >= room {
      problem = "The page has room for only {max(room, 0).with_commas()} of these."
      pasted.mistakes.push(Mistake { line_number: index + 1, problem })
      continue
    }

    cells = cells_of(line)
    {
      if is_first and is_heading(cells) {
        check_heading(cells, columns)
      } else {
        style.check_commas(line, cells)
        pasted.rows.push(read_row(cells, style))
      }
    } catch e {
      pasted.mistakes.push(Mistake { line_number: index + 1, problem: e.problem })
    }

    is_first = false
  }

  pasted
}

fn cells_of(line: Str) -> List<Text> {
  row = line.trim()
  separator = ["\t", ";", ","].first_where(it => row.contains(it))
    else return row.words().list().map(word => Text(word))

  row.split_text(separator).list().map(cell => Text(cell.trim()))
}

// Among rows that are split some other way, “2,5” may be all that's left of one with an empty cell.
fn Style.check_commas(self, line: Str, cells: [Text]) {
  [first, second] = cells else return
  if @is_split_at_commas or line.trim() != "{first},{second}" { return }

  fail Unreadable {
    problem: "“{first},{second}” could be one number. If it’s two, put a space after the comma.",
  }
}

fn is_heading(cells: [Text]) -> Bool { not cells.any(cell => is_like_a_number(cell)) }

// Signs don't decide this, so “√area” is a word and “~5” is a number, though a bad one.
fn is_like_a_number(cell: Str) -> Bool {
  cell.bytes.first_where(it => it is 'a'..='z' | 'A'..='Z' | '0'..='9') is some('0'..='9')
}

// A heading is skipped only if it says just what the numbers below it will be taken for.
fn check_heading(cells: [Text], columns: [Column]) {
  var is_expected = cells.size == columns.size
  for i, cell in cells { is_expected = is_expected and columns[i].is_named_by(cell) }
  if is_expected { return }

  fail Unreadable {
    problem: "The columns have to be {columns.map(it => it.title).join(", ")}, in that order. "
      + "Nothing is converted. If your numbers are already so, you can delete the heading.",
  }
}

fn Column.is_named_by(self, cell: Str) -> Bool {
  var endings: List<Text> = [""]
  for unit in @units {
    endings.extend([unit, "({unit})", "[{unit}]", "_{unit}", "/{unit}"])
  }

  written = squeezed(cell)
  @names.any(name => endings.any(ending => written == squeezed(name + ending)))
}

fn squeezed(text: Str) -> Text { text.lower_ascii().replace(" ", "") }

fn digits_in(cell: Str, unit: Str) -> Text {
  (cell.strip_suffix(unit) else cell).trim().replace("−", "-")
}

// Takes a comma or a point for a decimal mark.
fn value_of(digits: Str) -> F64? { digits.replace(",", ".").to_float() }

// The caller refuses a number that's out of range. `is_in_range` keeps a message from offering one.
fn Style.number(
  self,
  cell: Str,
  unit: Str,
  is_in_range: fn(F64) -> Bool,
  is_area: Bool = false,
) -> F64 {
  digits = digits_in(cell, unit)
  value = value_of(digits) else fail Unreadable { problem: "“{cell}” isn’t a number of {unit}." }
  is_ambiguous = may_mark_thousands(digits, ',')
    or (@has_decimal_commas and may_mark_thousands(digits, '.'))
    or (is_area and not @has_decimal_points and is_like_thousands(digits))
  if not is_ambiguous { return value }

  pointed = digits.replace(",", ".")
  fraction = if @has_decimal_commas {
    with_four_places(digits)
  } else if is_area {
    with_four_places(pointed)
  } else {
    pointed
  }

  offered = [pointed.replace(".", ""), fraction].filter(
    it => value_of(it) is some(meant) and is_in_range(meant)
  )
  problem = match offered {
    [] => return value
    [only] => "“{cell}” could be misread. If you mean {only}, write that."
    else => "“{cell}” could be {offered.join(" or ")}. Write one of those."
  }

  fail Unreadable { problem }
}

// The zero goes before any exponent.
fn with_four_places(digits: Str) -> Text {
  end = digits.bytes.find_in(ascii_set("eE")) else digits.size
  "{digits[..end]}0{digits[end..]}"
}
