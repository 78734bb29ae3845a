// Reads one number as she writes it. One that could be read in two ways is refused, since a guess
// could be out by a factor of a thousand.

pub data Unreadable { problem: Text }

// What can be told about a number's point, from the kind of number and from those round it.
pub type Notation =
  // It's a decimal point.
  | plain
  // Another number has a decimal comma, so it may mark thousands.
  | decimal_commas
  // Such numbers often run to thousands, so it may mark them unless another number shows otherwise.
  | large(is_point_decimal: Bool)

// The caller refuses a number that's out of range. `is_in_range` keeps the advice from giving one.
pub fn Notation.number(self, cell: Str, unit: Str, is_in_range: fn(F64) -> Bool) -> F64 {
  digits = digits_in(cell, unit)
  value = value_of(digits) else fail Unreadable { problem: "“{cell}” isn’t a number of {unit}." }
  if not is_ambiguous(digits, self) { return value }

  offered =
    clear_spellings(digits, self).filter(it => value_of(it) is some(meant) and is_in_range(meant))
  if offered.is_empty() { return value }
  fail Unreadable { problem: advice(cell, offered) }
}

pub fn digits_in(cell: Str, unit: Str) -> Text {
  (cell.strip_suffix(unit) else cell).trim().replace("−", "-")
}

// Takes a comma or a point for a decimal mark.
pub fn value_of(digits: Str) -> F64? { digits.replace(",", ".").to_float() }

fn is_ambiguous(digits: Str, notation: Notation) -> Bool {
  may_mark_thousands(digits, ',') or match notation {
    :plain => false
    :decimal_commas => may_mark_thousands(digits, '.')
    :large(is_point_decimal) => not is_point_decimal and is_like_thousands(digits)
  }
}

// One to three digits that don't start with 0, a point, and exactly three more, as in 1.200.
pub fn is_like_thousands(digits: Str) -> Bool {
  unsigned = digits.strip_prefix("+") else digits
  (whole, some(rest)) = unsigned.bytes.cut('.') else return false
  1 <= whole.size <= 3
    and whole[0] != '0'
    and rest.size == 3
    and [whole, rest].all(part => part.all(it => it.is_digit()))
}

// As the comma may in 1,200, but not in 1,25 or 0,125.
pub fn may_mark_thousands(digits: Str, mark: u8) -> Bool {
  (whole, some(rest)) = digits.bytes.cut(mark) else return false
  whole.any(it => it is '1'..='9') and rest.skip(0, ascii_set("0123456789")) == 3
}

// An ambiguous number's two meanings, as thousands and as a fraction, spelled to leave no doubt.
fn clear_spellings(digits: Str, notation: Notation) -> List<Text> {
  pointed = digits.replace(",", ".")
  fraction = match notation {
    :plain => pointed
    :decimal_commas => with_four_places(digits)
    :large(_) => with_four_places(pointed)
  }

  [pointed.replace(".", ""), fraction]
}

// The zero goes before any exponent.
fn with_four_places(digits: Str) -> Text {
  end = digits.bytes.find_in(ascii_set("eE")) else digits.size
  "{digits[..end]}0{digits[end..]}"
}

fn advice(cell: Str, spellings: [Text]) -> Text {
  if spellings is [only] {
    return "“{cell}” could be misread. If you mean {only}, write that."
  }

  "“{cell}” could be {spellings.join(" or ")}. Write one of those."
}
