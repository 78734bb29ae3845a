// Finding room on a chart for something that would hide whatever it's laid over.
import ../rules/geometry { Point }

// In pixels, right and down.
pub data Patch { left: F64, right: F64, top: F64, bottom: F64 }

pub fn Patch.around(centre: Point, half_width: F64, half_height: F64) -> Patch {
  Patch {
    left: centre.x - half_width,
    right: centre.x + half_width,
    top: centre.y - half_height,
    bottom: centre.y + half_height,
  }
}

spec fn Patch.covers(self, spot: Point) -> Bool {
  @left < spot.x < @right and @top < spot.y < @bottom
}

fn Patch.is_clear_of(self, other: Patch) -> Bool {
  @right <= other.left or other.right <= @left or @bottom <= other.top or other.bottom <= @top
}

pub fn first_clear(choices: [Patch], taken: [Patch]) -> Patch? {
  claim if result is some(found) {
    every other in taken {
      every spot: Point { not (found.covers(spot) and other.covers(spot)) }
    }
  }

  choices.first_where(choice => taken.all(other => choice.is_clear_of(other)))
}
