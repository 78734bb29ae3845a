import ../samples/eruptions { Eruption }
import ./helpers { inverse_square, study_of }
import ./units { Density }

test "Out to sea has its known dense-rock portions, at the density that a study starts with" {
  expect dense_rock_of(work_out(Eruption.gale.first_study()))
    == Portions { near: 4_579_295, measured: 17_401_446, distant: 50_077_751 }
}

test "equal densities give the ash's own volume, and denser ash gives none" {
  equal = work_out(Study { ..study_of(inverse_square), density: 2500 })
  expect equal.portions() is not none and dense_rock_of(equal) == equal.portions()
  denser = work_out(Study { ..equal.study, density: 2501 })
  expect denser.portions() == equal.portions() and dense_rock_of(denser) is none
}

test "there's no dense rock without a volume" {
  expect dense_rock_of(work_out(Eruption.phoned_in.first_study())) is none
}

// These hold a few cubic metres, an odd number of them, and over 100,000 km³.
const sizes: List<List<(F64, F64)>> = [
  [(0.02, 0.001), (0.01, 0.004)],
  [(400.0, 810_000.0), (180.0, 2_890_000.0)],
  [(4000.0, 810_000.0), (1400.0, 3_890_000.0)],
]

test "the total is the nearest whole m³ to the mass ÷ the rock density, at any size" (
  density: Density,
  rock_density: RockDensity,
) {
  working = work_out(Study { ..study_of(sizes[each(0..3)]), density, rock_density })
  kilograms = working.kilograms() else panic("no volume")
  nearest = kilograms / rock_density + Int(2 * (kilograms % rock_density) >= rock_density)
  expect dense_rock_of(working)?.total()
    == if density > rock_density { none } else { some(nearest) }
}

test "a dense-rock total that ends in half a cubic metre is rounded up" {
  working = work_out(Study { ..study_of(sizes[1]), density: 1250 })
  expect working.cubic_metres() == 19_717_310_260_697
  expect dense_rock_of(working)?.total() == 9_858_655_130_349
}
