// How numbers are written on the page.
import ./portions { Portions, Zone }

part proofs/printing

pub data Quantity { number: Text, unit: Text = "" }

pub fn Quantity.text(self) -> Text {
  if @unit is "" | "%" { "{@number}{@unit}" } else { "{@number} {@unit}" }
}

pub spec fn Quantity.is_exactly(self, count: Int, unit: Str) -> Bool {
  @number == decimal_with_commas(count) and @unit == unit
}

pub spec fn Quantity.in_percent(self) -> Int? {
  if @unit == "%" { parsed_int(@number) } else { none }
}

// What a reader takes a printed volume to be.
pub spec fn Quantity.in_cubic_metres(self) -> Int? {
  hundredths = try hundredths_in(@number)
  match @unit {
    "m³" if hundredths % 100 == 0 => hundredths / 100
    "million m³" => hundredths * 10_000
    "km³" => hundredths * 10_000_000
    else => none
  }
}

// Reads a number that has at most two decimal places, such as 1,200 or 0.05.
spec fn hundredths_in(number: [u8]) -> Int? {
  (whole, fraction) = number.cut('.')
  ones = try parsed_int(whole.filter(c => c != ','))
  places = fraction else return 100 * ones
  match places.size {
    1 => 100 * ones + 10 * (try parsed_int(places))
    2 => 100 * ones + (try parsed_int(places))
    else => none
  }
}

// Writes `count` × 10^`exponent` in full, with commas. No float is involved, so nothing is rounded.
fn decimal(count: Int, exponent: Int) -> Text {
  claim if count >= 0 and exponent >= -2 { hundredths_in(result) == count * 10.power(exponent + 2) }

  proof decimal_reads_back(count, exponent)
  if exponent >= 0 { return (count * 10.pow(exponent)).with_commas() }
  one = 10.pow(-exponent)
  "{(count / one).with_commas()}.{(count % one).zero_pad(-exponent)}"
}

// Rounds to this many significant figures, and keeps any zeros among them, as in 2.50.
pub fn significant(value: F64, figures: Int = 3) -> Text {
  if value < 0.0 { return "−{significant(-value, figures: figures)}" }
  if value < 1e-300 { return "0" }
  if not value.is_finite() { return "∞" }

  var exponent = value.log10().floor().to_int_clamped() - figures + 1
  var count = (value / 10.0.powi(exponent)).round().to_int_clamped()
  if count == 10.pow(figures) { (count, exponent) = (count / 10, exponent + 1) }
  if exponent.abs() <= 11 { return decimal(count, exponent) }
  "{decimal(count, 1 - figures)}e{exponent + figures - 1}"
}

// Enough figures to check a sum on a calculator, with no zeros at the end of the fraction.
pub fn precise(value: F64) -> Text {
  var text = significant(value, figures: 6)
  if text.has('e') { return text }
  while text.has('.') and (text.ends_with("0") or text.ends_with(".")) {
    text.truncate(text.size - 1)
  }

  text
}

// The first of 1, 2, 5, 10, 20 and so on, or of their tenths, that's at least this large.
pub fn round_step(least: F64) -> F64 {
  power = 10.0.pow(least.log10().floor())
  power * ([1.0, 2.0, 5.0].first_where(it => it * power >= least) else 10.0)
}

// A volume as it's printed. The total has three significant figures, and each portion is a count of
// the total's last decimal place, so that the printed portions add up to the printed total.
pub type PrintedVolume { counts: Portions, exponent: Int, unit: Text }
  claim if @unit == "m³" {
    @exponent >= 0
  } else {
    @unit is "million m³" | "km³" and @exponent >= -2
  }

// The cubic metres that one count stands for.
spec fn PrintedVolume.place(self) -> Int {
  match @unit {
    "m³" => 10.power(@exponent)
    "million m³" => 10.power(@exponent + 2) * 10_000
    else => 10.power(@exponent + 2) * 10_000_000
  }
}

pub fn PrintedVolume.new(cubic_metres: Portions) -> PrintedVolume {
  claim result.place() == last_place(cubic_metres.total())
  claim result.counts.stand_for(cubic_metres, result.place())

  proof digits_of(cubic_metres.total())
  printed_as_for(cubic_metres, "{cubic_metres.total()}".size)
}

// A total that rounds up to a power of ten gains a figure, as in 100.0 or 1,000 million m³. This
// prints those as 100 million m³ and 1.00 km³.
pub fn PrintedVolume.strictly(cubic_metres: Portions) -> PrintedVolume {
  claim result.place() == strict_last_place(cubic_metres.total())
  claim result.counts.stand_for(cubic_metres, result.place())

  // The total's digits are never more than three, nor fewer unless it's under 100 m³.
  claim min(cubic_metres.total(), 100) <= result.counts.total() <= 999

  proof digits_of(cubic_metres.total())
  printed = PrintedVolume(cubic_metres)
  proof rounds_to_three_figures(cubic_metres.total(), printed.counts.total())
  if printed.counts.total() < 1000 { return printed }
  printed_as_for(cubic_metres, "{cubic_metres.total()}".size + 1)
}

// Uses the unit and the last place that suit a total of this many digits.
fn printed_as_for(cubic_metres: Portions, digits: Int) -> PrintedVolume {
  require digits >= 0

  hidden_digits = max(digits - 3, 0)
  (unit, unit_digits) = volume_unit(digits)
  counts = cubic_metres.in_units_of(10.pow(hidden_digits))
  PrintedVolume { counts, exponent: hidden_digits - unit_digits, unit }
}

table volume_unit(digits: Int) -> (Str, Int) {
  0..=6 => ("m³", 0)
  7..=9 => ("million m³", 6)
  else  => ("km³", 9)
}

pub fn PrintedVolume.total(self) -> Quantity { @quantity(@counts.total()) }

pub fn PrintedVolume.in_zone(self, zone: Zone) -> Quantity { @quantity(@counts.in_zone(zone)) }

fn PrintedVolume.quantity(self, count: Int) -> Quantity {
  claim if count >= 0 { result.in_cubic_metres() == count * @place() }

  Quantity { number: decimal(count, @exponent), unit: @unit }
}

// The text that's printed, read with its unit, is the exact volume to three significant figures.
pub proof fn a_printed_volume_reads_back(exact: Portions) {
  claim if PrintedVolume(exact) returns printed {
    are_printed_as(
      exact,
      printed.in_zone(:near),
      printed.in_zone(:measured),
      printed.in_zone(:distant),
      printed.total(),
    )
  }
}

pub proof fn a_strictly_printed_volume_reads_back(exact: Portions) {
  claim if PrintedVolume.strictly(exact) returns printed {
    are_printed_to(
      strict_last_place(exact.near + exact.measured + exact.distant),
      exact,
      printed.in_zone(:near),
      printed.in_zone(:measured),
      printed.in_zone(:distant),
      printed.total(),
    )
  }
}

// The total is correctly rounded, the portions add up to it, and none is out by a whole last digit.
pub spec fn are_printed_as(
  exact: Portions,
  near: Quantity,
  measured: Quantity,
  distant: Quantity,
  total: Quantity,
) -> Bool {
  place = last_place(exact.near + exact.measured + exact.distant)
  are_printed_to(place, exact, near, measured, distant, total)
}

// The same, where the last digit counts `place` cubic metres.
pub spec fn are_printed_to(
  place: Int,
  exact: Portions,
  near: Quantity,
  measured: Quantity,
  distant: Quantity,
  total: Quantity,
) -> Bool {
  require place >= 1

  (some(a), some(b), some(c), some(sum)) = (
    near.in_cubic_metres(),
    measured.in_cubic_metres(),
    distant.in_cubic_metres(),
    total.in_cubic_metres(),
  ) else return false
  whole = exact.near + exact.measured + exact.distant
  a + b + c == sum
    and sum % place == 0
    and -place < 2 * (sum - whole) <= place
    and -place < a - exact.near < place
    and -place < b - exact.measured < place
    and -place < c - exact.distant < place
}

// What the third figure of a number counts. A number under 1,000 is exact.
pub spec fn last_place(number: Int) -> Int {
  claim result >= 1

  if number < 1000 { 1 } else { 10 * last_place(number / 10) }
}

// The same for the number once it's rounded, so that 9,995 has the last place of 10,000.
pub spec fn strict_last_place(number: Int) -> Int {
  claim result >= 1

  place = last_place(number)
  if 2 * number >= 1999 * place { 10 * place } else { place }
}

pub fn mass(kilograms: Int) -> Quantity {
  (unit, size) = mass_unit(kilograms)
  Quantity { number: significant(F64(kilograms) / size), unit }
}

table mass_unit(kilograms: Int) -> (Str, F64) {
  0..=999_999_999     => ("tonnes", 1e3)
  0..=999_999_999_999 => ("million tonnes", 1e9)
  else                => ("billion tonnes", 1e12)
}

// Joins words as a sentence would, as in "5, 2 and 1".
pub fn listed(words: [Text]) -> Text {
  if words.size < 2 { return words.join("") }
  "{words[..words.size - 1].join(", ")} and {words[words.size - 1]}"
}
