// Where values fall on a chart's axes, and which of them get a label.
import ../rules/printing { round_step }

// The values from `low` to `high` lie at the pixels from `start` to `end`.
pub data Scale { low: F64, high: F64, start: F64, end: F64 }

pub fn Scale.at(self, value: F64) -> F64 { (@start + (value - @low) / @per_pixel()).round_to(2) }

pub fn Scale.per_pixel(self) -> F64 { (@high - @low) / (@end - @start) }

// Round values for a scale that starts at zero, on which each is placed by this power of it.
pub fn Scale.ticks(self, power: F64 = 1.0) -> List<F64> {
  room = 55.0 * @per_pixel().abs()
  if power == 1.0 {
    step = round_step(room)
    return List.filled_by((@high / step).to_int_clamped(0, 100) + 1, i => step * F64(i))
  }

  var ticks = List<F64>(), next = 0.0
  while next.pow(power) <= @high {
    ticks.push(next)
    next = round_step((next.pow(power) + room).pow(1.0 / power))
  }

  ticks
}

// Round values whose logarithms are on this scale, with fewer of them if it spans many powers of
// ten.
pub fn Scale.log_ticks(self) -> List<F64> {
  multiples: List<F64> = if @high - @low < 10.0 { [1.0, 2.0, 5.0] } else { [1.0] }
  powers = List.filled_by(11, i => 10.0.powi(i - 4))
  powers.flat_map(power => multiples.map(it => it * power)).filter(it => @low <= it.ln() <= @high)
}

expect Scale { low: 0.0, high: 50.0, start: 40.0, end: 340.0 }.at(10.0) == 100.0
expect Scale { low: 0.0, high: 35.0, start: 0.0, end: 300.0 }.ticks() == [0.0, 10.0, 20.0, 30.0]

expect Scale { low: 0.0, high: 10.0, start: 0.0, end: 275.0 }.ticks(power: 0.5)
  == [0.0, 5.0, 20.0, 50.0, 100.0]

expect Scale { low: -1.0, high: 2.0, start: 9.0, end: 0.0 }.log_ticks() == [0.5, 1.0, 2.0, 5.0]
