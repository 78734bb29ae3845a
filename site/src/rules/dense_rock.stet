// The volume that the ash would have with no air in it.
import ./portions { Portions, Zone }
import ./study { Study }
import ./units { RockDensity }
import ./working { Working, work_out }

// The portions are in cubic metres, and are rounded together so that they add up to their total.
pub fn dense_rock_of(working: Working) -> Portions? {
  spec ash_density = working.study.density
  spec rock_density = working.study.rock_density

  // There's one exactly when there's a volume, and her ash is no denser than the rock.
  claim (result is not none) == (working.outcome is :volume(_) and ash_density <= rock_density)

  // The total is the mass ÷ the rock density, to the nearest cubic metre, with a half going up.
  claim if result is some(rock) and working.outcome is :volume(ash) {
    kilograms = (ash.near + ash.measured + ash.distant) * ash_density
    excess = (rock.near + rock.measured + rock.distant) * rock_density - kilograms
    -rock_density < 2 * excess <= rock_density
  }

  // Each portion is less than a cubic metre from its own volume × her density ÷ the rock's.
  claim if result is some(rock) and working.outcome is :volume(ash) {
    every zone: Zone {
      excess = rock.in_zone(zone) * rock_density - ash.in_zone(zone) * ash_density
      -rock_density < excess < rock_density
    }
  }

  // Taking the air out never makes more of it, in all or in any portion.
  claim if result is some(rock) and working.outcome is :volume(ash) {
    rock.total() <= ash.total() and every zone: Zone { rock.in_zone(zone) <= ash.in_zone(zone) }
  }

  portions = try working.portions()
  density = working.study.density
  if density > working.study.rock_density { return none }

  masses = Portions {
    near: portions.near * density,
    measured: portions.measured * density,
    distant: portions.distant * density,
  }

  masses.in_units_of(working.study.rock_density)
}

// The rock density never changes the volume of ash, its mass or a refusal.
pub proof fn rock_density_leaves_the_ash(study: Study, rock_density: RockDensity) {
  claim if work_out(study) returns before
      and work_out(Study { ..study, rock_density }) returns after {
    after.outcome == before.outcome and after.kilograms() == before.kilograms()
  }
}
