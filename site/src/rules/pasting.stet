// Reads contours or readings that are pasted from a spreadsheet or typed from a notebook. A number
// that could be read in two ways is refused, since a guess could be out by a factor of a thousand.
import ./geometry { point }
import ./study { Reading }
import ./units { Area, Depth, Thickness }

// Half of the way round the Earth.
const farthest_km = 20_000.0

// The trials take time that grows with the cube of the number of contours. Without these limits, a
// paste of the wrong sheet would be saved, and would then freeze the page at every visit.
const most_contours = 100
const most_readings = 2000

const other_units: List<Text> = [
  "mm", "m", "m2", "m²", "ha", "millimetres", "millimeters", "metres", "meters", "inches", "miles",
]

pub data Mistake { key line_number: Int, problem: Text }

pub data Pasted<T> { rows: List<T> = [], mistakes: List<Mistake> = [] }

pub fn Pasted.is_usable(self) -> Bool { @mistakes.is_empty() and not @rows.is_empty() }

type Unreadable { problem: Text }

// `existing` is the number of contours that these would join.
pub fn areas(text: Str, existing: Int = 0) -> Pasted<(Thickness, Area)> {
  read_lines(text, most_contours - existing, cells => read_area(cells))
}

pub fn readings(text: Str) -> Pasted<Reading> {
  read_lines(text, most_readings, cells => read_reading(cells))
}

fn read_area(cells: [Text]) -> (Thickness, Area) {
  [thickness, area] = cells
    else fail Unreadable { problem: "Give two numbers: a thickness, and then an area." }
  (
    Thickness.of(number(thickness, "cm"))
      else fail Unreadable { problem: "A thickness has to be from 0.001 to 100,000 cm." },
    Area.of(number(area.replace("km2", "km²"), "km²"))
      else fail Unreadable { problem: "An area has to be from 0.001 to 510 million km²." },
  )
}

fn read_reading(cells: [Text]) -> Reading {
  [site, east, north, typed_depth] = cells
    else fail Unreadable { problem: "Give a site’s name, its km east, its km north and its depth." }
  place = point(number(east, "km"), number(north, "km"))
  if place.length() > farthest_km {
    fail Unreadable { problem: "Give the site’s place in km from the vent." }
  }

  depth = Depth.of(number(typed_depth, "cm"))
    else fail Unreadable { problem: "A depth has to be from 0 to 100,000 cm." }
  Reading { site, place, depth }
}

fn read_lines<T: Owned>(
  text: Str,
  room: Int,
  read_row: fn([Text]) -> T fails Unreadable,
) -> Pasted<T> {
  var pasted = Pasted<T> {}, is_first = true
  for index, line in text.lines() {
    if line.is_blank() { continue }
    if pasted.rows.size >= room {
      problem = "The page has room for only {max(room, 0).with_commas()} of these."
      pasted.mistakes.push(Mistake { line_number: index + 1, problem })
      continue
    }

    cells = cells_of(line.trim())
    {
      if is_first and is_heading(cells) {
        check_heading(cells)
      } else {
        pasted.rows.push(read_row(cells))
      }
    } catch e {
      pasted.mistakes.push(Mistake { line_number: index + 1, problem: e.problem })
    }

    is_first = false
  }

  pasted
}

fn cells_of(line: Str) -> List<Text> {
  separator = ["\t", ";", ","].first_where(it => line.contains(it))
    else return line.words().list().map(word => Text(word))

  line.split_text(separator).list().map(cell => Text(cell.trim()))
}

fn is_heading(cells: [Text]) -> Bool {
  cells.all(cell => cell.bytes.first() is some('a'..='z' | 'A'..='Z'))
}

// A heading is skipped, unless it shows that the numbers below it would be misread.
fn check_heading(cells: [Text]) {
  var heading = cells.join(" ").lower_ascii()
  for mark in ["(", ")", "[", "]", "_", "/", "^"] { heading = heading.replace(mark, " ") }
  words = heading.words().list()
  if words.any(word => other_units.has(word) or word is "lat" | "latitude") {
    fail Unreadable {
      problem: "Convert thicknesses to cm, distances to km and areas to km² first.",
    }
  }

  if heading.starts_with("area") {
    fail Unreadable { problem: "Put the thickness before the area." }
  }
}

fn number(cell: Str, unit: Str) -> F64 {
  digits = (cell.strip_suffix(unit) else cell).trim().replace("−", "-")
  if digits.cut(',') is (whole, some(rest)) and rest.size == 3 and whole != "0" {
    fail Unreadable {
      problem: "“{cell}” could be {whole}{rest} or {whole}.{rest}. Write one of those.",
    }
  }

  digits.replace(",", ".").to_float()
    else fail Unreadable { problem: "“{cell}” isn’t a number of {unit}." }
}
