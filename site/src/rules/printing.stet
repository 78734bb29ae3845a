// How numbers are written on the page.
import ./portions { Portions, Zone }

pub data Quantity { number: Text, unit: Text = "" }

pub fn Quantity.text(self) -> Text {
  if @unit is "" | "%" { "{@number}{@unit}" } else { "{@number} {@unit}" }
}

// Writes `count` × 10^`exponent` in full, with commas. No float is involved, so nothing is rounded.
fn decimal(count: Int, exponent: Int) -> Text {
  if exponent >= 0 { return (count * 10.pow(exponent)).with_commas() }
  one = 10.pow(-exponent)
  "{(count / one).with_commas()}.{(count % one).zero_pad(-exponent)}"
}

// Rounds to this many significant figures, and keeps any zeros among them, as in 2.50.
pub fn significant(value: F64, figures: Int = 3) -> Text {
  if value < 0.0 { return "−{significant(-value, figures: figures)}" }
  if value < 1e-300 { return "0" }
  if not value.is_finite() { return "∞" }

  var exponent = value.log10().floor().to_int_clamped() - figures + 1
  var count = (value / 10.0.powi(exponent)).round().to_int_clamped()
  if count == 10.pow(figures) { (count, exponent) = (count / 10, exponent + 1) }
  if exponent.abs() <= 11 { return decimal(count, exponent) }
  "{decimal(count, 1 - figures)}e{exponent + figures - 1}"
}

// Enough figures to check a sum on a calculator, with no zeros at the end of the fraction.
pub fn precise(value: F64) -> Text {
  var text = significant(value, figures: 6)
  if text.has('e') { return text }
  while text.has('.') and (text.ends_with("0") or text.ends_with(".")) {
    text.truncate(text.size - 1)
  }

  text
}

// The first of 1, 2, 5, 10, 20 and so on, or of their tenths, that's at least this large.
pub fn round_step(least: F64) -> F64 {
  power = 10.0.pow(least.log10().floor())
  power * ([1.0, 2.0, 5.0].first_where(it => it * power >= least) else 10.0)
}

// A volume as it's printed. The total has three significant figures, and each portion is a count of
// the total's last decimal place, so that the printed portions add up to the printed total.
pub type PrintedVolume { counts: Portions, exponent: Int, unit: Text }

pub fn PrintedVolume.new(cubic_metres: Portions) -> PrintedVolume {
  digits = "{cubic_metres.total()}".size
  hidden_digits = max(digits - 3, 0)
  (unit, unit_digits) = volume_unit(digits)
  counts = cubic_metres.in_units_of(10.pow(hidden_digits))
  PrintedVolume { counts, exponent: hidden_digits - unit_digits, unit }
}

table volume_unit(digits: Int) -> (Str, Int) {
  0..=6 => ("m³", 0)
  7..=9 => ("million m³", 6)
  else  => ("km³", 9)
}

pub fn PrintedVolume.total(self) -> Quantity { @quantity(@counts.total()) }

pub fn PrintedVolume.in_zone(self, zone: Zone) -> Quantity { @quantity(@counts.in_zone(zone)) }

fn PrintedVolume.quantity(self, count: Int) -> Quantity {
  Quantity { number: decimal(count, @exponent), unit: @unit }
}

pub fn mass(kilograms: Int) -> Quantity {
  (unit, size) = mass_unit(kilograms)
  Quantity { number: significant(F64(kilograms) / size), unit }
}

table mass_unit(kilograms: Int) -> (Str, F64) {
  0..=999_999_999     => ("tonnes", 1e3)
  0..=999_999_999_999 => ("million tonnes", 1e9)
  else                => ("billion tonnes", 1e12)
}

// Joins words as a sentence would, as in "5, 2 and 1".
pub fn listed(words: [Text]) -> Text {
  if words.size < 2 { return words.join("") }
  "{words[..words.size - 1].join(", ")} and {words[words.size - 1]}"
}
