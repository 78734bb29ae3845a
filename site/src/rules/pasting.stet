// Reads contours or readings that are pasted from a spreadsheet or typed from a notebook. A number
// that could be read in two ways is refused, since a guess could be out by a factor of a thousand.
import ./geometry { point }
import ./study { Reading }
import ./units { Area, Depth, Thickness }

// Half of the way round the Earth.
const farthest_km = 20_000.0

// The trials take time that grows with the cube of the number of contours. Without these limits, a
// paste of the wrong sheet would be saved, and would then freeze the page at every visit.
const most_contours = 100
const most_readings = 2000

// What a heading may call a column, and how it may write the unit. README.md lists these too.
type Column { title: Text, names: List<Text>, units: List<Text> = [] }

const area_columns: List<Column> = [
  Column {
    title: "Thickness (cm)",
    names: ["thickness", "isopach thickness", "depth", "t"],
    units: ["cm"],
  },
  Column {
    title: "Area (km²)",
    names: ["area", "isopach area", "a"],
    units: ["km²", "km2", "km^2", "sq km"],
  },
]

const reading_columns: List<Column> = [
  Column { title: "Site", names: ["site", "name", "site name", "station"] },
  Column { title: "East (km)", names: ["east"], units: ["km"] },
  Column { title: "North (km)", names: ["north"], units: ["km"] },
  Column { title: "Depth (cm)", names: ["depth", "ash depth", "thickness"], units: ["cm"] },
]

pub data Mistake { key line_number: Int, problem: Text }

pub data Pasted<T> { rows: List<T> = [], mistakes: List<Mistake> = [] }

pub fn Pasted.is_usable(self) -> Bool { @mistakes.is_empty() and not @rows.is_empty() }

// Each line that isn't blank gives a row or a mistake, apart from one at most, which is for a
// heading.
pub spec fn Pasted.accounts_for(self, text: Str) -> Bool {
  0 <= text.lines().count(it => not it.is_blank()) - @rows.size - @mistakes.size <= 1
}

type Unreadable { problem: Text }

// `existing` is the number of contours that these would join.
pub fn areas(text: Str, existing: Int = 0) -> Pasted<(Thickness, Area)> {
  claim result.rows.is_empty() or existing + result.rows.size <= 100
  claim result.accounts_for(text)

  read_lines(text, area_columns, most_contours - existing, cells => read_area(cells))
}

pub fn readings(text: Str) -> Pasted<Reading> {
  claim result.rows.size <= 2000
  claim result.accounts_for(text)

  read_lines(text, reading_columns, most_readings, cells => read_reading(cells))
}

fn read_area(cells: [Text]) -> (Thickness, Area) {
  [thickness, area] = cells
    else fail Unreadable { problem: "Give two numbers: a thickness, and then an area." }
  (
    Thickness.of(number(thickness, "cm"))
      else fail Unreadable { problem: "A thickness has to be from 0.001 to 100,000 cm." },
    Area.of(number(area.replace("km2", "km²"), "km²"))
      else fail Unreadable { problem: "An area has to be from 0.001 to 510 million km²." },
  )
}

fn read_reading(cells: [Text]) -> Reading {
  [site, east, north, typed_depth] = cells
    else fail Unreadable { problem: "Give a site’s name, its km east, its km north and its depth." }
  place = point(number(east, "km"), number(north, "km"))
  if place.length() > farthest_km {
    fail Unreadable { problem: "Give the site’s place in km from the vent." }
  }

  depth = Depth.of(number(typed_depth, "cm"))
    else fail Unreadable { problem: "A depth has to be from 0 to 100,000 cm." }
  Reading { site, place, depth }
}

fn read_lines<T: Owned>(
  text: Str,
  columns: [Column],
  room: Int,
  read_row: fn([Text]) -> T fails Unreadable,
) -> Pasted<T> {
  claim result.rows.size <= max(room, 0) and result.accounts_for(text)

  var pasted = Pasted<T> {}, is_first = true
  for index, line in text.lines() {
    invariant 0
      <= text.lines()[..index].count(it => not it.is_blank())
        - pasted.rows.size
        - pasted.mistakes.size
      <= Int(not is_first)

    if line.is_blank() { continue }
    if pasted.rows.size >= room {
      problem = "The page has room for only {max(room, 0).with_commas()} of these."
      pasted.mistakes.push(Mistake { line_number: index + 1, problem })
      continue
    }

    cells = cells_of(line.trim())
    {
      if is_first and is_heading(cells) {
        check_heading(cells, columns)
      } else {
        pasted.rows.push(read_row(cells))
      }
    } catch e {
      pasted.mistakes.push(Mistake { line_number: index + 1, problem: e.problem })
    }

    is_first = false
  }

  pasted
}

fn cells_of(line: Str) -> List<Text> {
  separator = ["\t", ";", ","].first_where(it => line.contains(it))
    else return line.words().list().map(word => Text(word))

  line.split_text(separator).list().map(cell => Text(cell.trim()))
}

// A heading has nothing like a number in it. Signs don't decide that, so “√area” is a word and “~5”
// is a number, though a bad one.
fn is_heading(cells: [Text]) -> Bool {
  cells.all(cell => {
    cell.bytes.first_where(it => it is 'a'..='z' | 'A'..='Z' | '0'..='9') is not some('0'..='9')
  })
}

// A heading is skipped only if it says just what the numbers below it will be taken for.
fn check_heading(cells: [Text], columns: [Column]) {
  var is_expected = cells.size == columns.size
  for i, cell in cells { is_expected = is_expected and columns[i].is_named_by(cell) }
  if is_expected { return }

  fail Unreadable {
    problem: "The columns have to be {columns.map(it => it.title).join(", ")}, in that order. "
      + "Nothing is converted. If your numbers are already so, you can delete the heading.",
  }
}

fn Column.is_named_by(self, cell: Str) -> Bool {
  var endings: List<Text> = [""]
  for unit in @units {
    endings.extend([unit, "({unit})", "[{unit}]", "_{unit}", "/{unit}"])
  }

  written = squeezed(cell)
  @names.any(name => endings.any(ending => written == squeezed(name + ending)))
}

fn squeezed(text: Str) -> Text { text.lower_ascii().replace(" ", "") }

fn number(cell: Str, unit: Str) -> F64 {
  digits = (cell.strip_suffix(unit) else cell).trim().replace("−", "-")
  if digits.cut(',') is (whole, some(rest)) and rest.size == 3 and whole != "0" {
    fail Unreadable {
      problem: "“{cell}” could be {whole}{rest} or {whole}.{rest}. Write one of those.",
    }
  }

  digits.replace(",", ".").to_float()
    else fail Unreadable { problem: "“{cell}” isn’t a number of {unit}." }
}
