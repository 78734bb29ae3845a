// Reasons to doubt a contour. They're only advice, and never change the answer.
import ./study { Contour, Study }

// The message stands alone, and the trouble follows a contour's name.
pub table Doubt | message: Str                     | trouble: Str {
  no_thinner    | "No thinner than the one inside" | "is no thinner than the one inside"
  not_nested    | "Doesn’t enclose the one inside" | "doesn’t enclose the one inside"
}

// Compares a contour that's kept with the next smaller one that's kept.
pub fn doubt_about(study: Study, id: Int) -> Doubt? {
  kept = study.kept()
  position = try kept.find_where(it => it.id == id)
  doubt_between(try kept[..position].last(), kept[position])
}

pub fn doubt_between(inside: Contour, contour: Contour) -> Doubt? {
  claim (result == :no_thinner) == not (contour.thickness < inside.thickness)

  if contour.thickness >= inside.thickness { return :no_thinner }

  (inner, outer) = (try inside.outline(), try contour.outline())
  if inner.boundary.all(place => outer.encloses(place)) { none } else { :not_nested }
}

// The positions of the readings that are on the wrong side of a contour. A reading of exactly its
// thickness may be on either. This is none if there's no line, or nothing to check it against.
pub fn strays(study: Study, contour: Contour) -> List<Int>? {
  if study.readings.is_empty() { return none }
  outline = try contour.outline()
  var found = List<Int>()
  for index, reading in study.readings {
    belongs_inside = reading.depth > contour.thickness
    if reading.depth != contour.thickness and outline.encloses(reading.place) != belongs_inside {
      found.push(index)
    }
  }

  found
}
