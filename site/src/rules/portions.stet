// The three portions of a deposit, and how to round them so that they still add up.

// Inside the innermost contour, between it and the outermost, and beyond that.
pub table Zone | title: Str                | is_extrapolated: Bool {
  near         | "Near the vent"           | true
  measured     | "Between the contours"    | false
  distant      | "Beyond the last contour" | true
}

// The zones that are hatched are the two that make up the headline's share.
claim every zone: Zone { zone.is_extrapolated == (zone is :near | :distant) }

// These are whole numbers, since floats don't add up exactly. There's no field for the total, so it
// can't disagree with its parts.
pub data Portions { near: Int, measured: Int, distant: Int }
  where near >= 0 and measured >= 0 and distant >= 0

pub fn Portions.total(self) -> Int { @near + @measured + @distant }

pub fn Portions.in_zone(self, zone: Zone) -> Int {
  match zone {
    :near => @near
    :measured => @measured
    :distant => @distant
  }
}

// These counts of a unit stand for the exact portions.
pub spec fn Portions.stand_for(self, exact: Portions, unit: Int) -> Bool {
  (near, measured, distant) =
    (@near * unit - exact.near, @measured * unit - exact.measured, @distant * unit - exact.distant)
  -unit < 2 * (near + measured + distant) <= unit
    and -unit < near < unit
    and -unit < measured < unit
    and -unit < distant < unit
}

// Counts each portion in whole units, by the method of largest remainders. Rounding each one by
// itself could print 33 + 33 + 33 = 100.
pub fn Portions.in_units_of(self, unit: Int) -> Portions {
  require unit > 0

  // The rounded portions add up to the total, rounded to the nearest unit.
  claim -unit < 2 * (result.total() * unit - @total()) <= unit

  // No portion is moved by as much as a unit to bring that about.
  claim -unit < result.near * unit - @near < unit
  claim -unit < result.measured * unit - @measured < unit
  claim -unit < result.distant * unit - @distant < unit

  (near, measured, distant) = (@near % unit, @measured % unit, @distant % unit)
  spare = (2 * (near + measured + distant) + unit) / (2 * unit)

  // A portion's rank is how many of the others are ahead of it for a spare unit.
  near_rank = one_if(measured > near) + one_if(distant > near)
  measured_rank = one_if(near >= measured) + one_if(distant > measured)
  distant_rank = one_if(near >= distant) + one_if(measured >= distant)

  Portions {
    near: @near / unit + one_if(near_rank < spare),
    measured: @measured / unit + one_if(measured_rank < spare),
    distant: @distant / unit + one_if(distant_rank < spare),
  }
}

fn one_if(condition: Bool) -> Int {
  if condition { 1 } else { 0 }
}

pub fn Portions.percentages(self) -> Portions {
  require @total() > 0

  claim result.total() == 100
  claim every zone: Zone {
    -@total() < result.in_zone(zone) * @total() - 100 * @in_zone(zone) < @total()
  }

  hundredfold = Portions { near: 100 * @near, measured: 100 * @measured, distant: 100 * @distant }
  hundredfold.in_units_of(@total())
}
