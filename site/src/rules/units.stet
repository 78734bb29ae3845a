// The quantities that a person gives the page. Their ranges end far outside any real ash fall, and
// keep every logarithm and square root finite.

// In centimetres.
pub type Thickness = F64
  where 0.001 <= it <= 100_000.0, "Give a thickness from 0.001 to 100,000 cm."

// In centimetres too. A site can have no ash, though a contour can't.
pub type Depth = F64 where 0.0 <= it <= 100_000.0

// In square kilometres, up to the surface of the Earth.
pub type Area = F64
  where 0.001 <= it <= 510_000_000.0, "Give an area from 0.001 to 510 million km²."

// In kilograms per cubic metre, from the fluffiest fresh ash to solid basalt.
pub type Density = Int where least_density <= it <= most_density

pub const least_density = 100
pub const most_density = 3000

// The same, for the rock that the ash was made from.
pub type RockDensity = Int where least_rock_density <= it <= most_rock_density

pub const least_rock_density = 2000
pub const most_rock_density = 3300

// One of the power law's limits as she gives it, which is a √area in kilometres.
pub type TypedLimit = F64 where 0.001 <= it <= 100_000.0
