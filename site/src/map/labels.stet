// Where the map's labels go. Distances here are in screen pixels, so zooming in makes more room.
import ../rules/geometry { Point, distance, point, vent }
import ../rules/study { Study }
import ./frame { boundary_of }

// A reading's label is centred this far to the right of its dot.
const reading_offset = 10.0

pub data Labels {
  // Every contour has a label, at this place. They're listed by id.
  contours: Map<Int, Point>,
  // The positions of the readings that have room for theirs.
  readings: Set<Int>,
}

pub fn Labels.new(study: Study, pixels_per_km: F64) -> Labels {
  beside = point(reading_offset / pixels_per_km, 0.0)
  readings = study.readings.map(it => it.place + beside)
  contours = place_contours(study, readings, pixels_per_km)
  Labels { readings: with_room(readings, contours.values(), pixels_per_km), contours }
}

// A label would rather be clear of other labels and handles than of readings, and then be far from
// the vent, where the lines are least crowded.
fn place_contours(study: Study, readings: [Point], pixels_per_km: F64) -> Map<Int, Point> {
  var placed = Map<Int, Point>(), taken: List<Point> = [vent]
  for contour in study.outward() {
    handles = contour.outline()?.handles else []
    best = boundary_of(contour).max_by(place => {
      3.0 * clearance(place, taken, 44.0 / pixels_per_km)
        + 2.0 * clearance(place, readings, 32.0 / pixels_per_km)
        + clearance(place, handles, 22.0 / pixels_per_km)
        + 0.1 * place.length()
        + 0.01 * place.x
    })

    placed[contour.id] = best else vent
    taken.push(best else vent)
  }

  placed
}

// How far a place is from the nearest of the others, up to a distance that's enough.
fn clearance(place: Point, others: [Point], enough: F64) -> F64 {
  var nearest = enough
  for other in others { nearest = min(nearest, distance(place, other)) }
  nearest
}

fn with_room(places: [Point], take taken: List<Point>, pixels_per_km: F64) -> Set<Int> {
  var found = Set<Int>()
  for index, place in places {
    is_clear = taken.all(other => {
      gap = (other - place).abs().scale(pixels_per_km)
      gap.x > 27.0 or gap.y > 14.0
    })

    if is_clear {
      found.add(index)
      taken.push(place)
    }
  }

  found
}

test "a label that would overlap another waits for the map to be zoomed" {
  places = [point(5.0, 5.0), point(6.0, 5.0), point(5.0, 9.0)]
  expect with_room(places, [], 10.0) == Set.of([0, 2])
  expect with_room(places, [], 40.0) == Set.of([0, 1, 2])
}
