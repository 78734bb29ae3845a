// Reads what she types in one of the study's fields, or says what's wrong with it.
import unicode
import ./numerals { Notation, Unreadable, digits_in }
import ./units { Density, RockDensity, TypedLimit }

// One of the power law's limits, which is none if it's blank.
pub fn limit(text: Str) -> TypedLimit? fails Unreadable {
  if text.is_blank() { return none }
  TypedLimit.of(Notation.plain.number(text.trim(), "km", it => TypedLimit.of(it) is not none))
    else fail Unreadable { problem: "A limit has to be a √area from 0.001 to 100,000 km." }
}

pub fn density(text: Str) -> Density fails Unreadable {
  if whole_density(text) is some(number) and Density.of(number) is some(found) { return found }
  fail out_of_range("ash density", units.least_density, units.most_density)
}

pub fn rock_density(text: Str) -> RockDensity fails Unreadable {
  if whole_density(text) is some(number) and RockDensity.of(number) is some(found) { return found }
  fail out_of_range("rock density", units.least_rock_density, units.most_rock_density)
}

fn out_of_range(name: Str, least: Int, most: Int) -> Unreadable {
  range = "{least.with_commas()} to {most.with_commas()} kg/m³"
  Unreadable { problem: "The {name} has to be a whole number from {range}." }
}

// A density in the digits of any script. It's a whole number, so a comma can only mark its
// thousands.
fn whole_density(text: Str) -> Int? {
  var digits = ""
  for sign in digits_in(unicode.trim(text), "kg/m³").chars {
    digits.add(if unicode.digit_value(sign) is some(digit) { "{digit}" } else { "{sign}" })
  }

  plain = match digits.cut(',') {
    (thousands, some(rest)) if rest.size == 3 => "{thousands}{rest}"
    else => digits
  }

  plain.to_int()
}
