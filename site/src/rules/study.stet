// Everything that the geologist decides, and that the answer is worked out from.
import json { Json }
import ./geometry { Point }
import ./outline { Outline }
import ./power_law { End }
import ./printing { precise }
import ./units { Area, Density, Depth, RockDensity, Thickness, TypedLimit }

pub data Reading { site: Text, place: Point, depth: Depth }

pub type Extent = drawn(Outline) | pasted(Area)

// Dropping a contour only marks it, so restoring it has nothing to rebuild.
pub data Contour { key id: Int, thickness: Thickness, extent: Extent, is_dropped: Bool = false }

// A contour goes by its thickness, as in "5 cm".
pub fn Contour.name(self) -> Text { "{precise(@thickness)} cm" }

pub fn Contour.area(self) -> Area {
  match @extent {
    :drawn(outline) => outline.area
    :pasted(area) => area
  }
}

pub fn Contour.outline(self) -> Outline? {
  if @extent is :drawn(outline) { outline } else { none }
}

// The four fits that she can ask for. The label stands alone, and the title goes in a sentence.
pub table FitKind | label: Str     | title: Str {
  one_segment     | "One segment"  | "one segment"
  two_segments    | "Two segments" | "two segments"
  power_law       | "Power law"    | "the power law"
  weibull         | "Weibull"      | "Weibull"
}

pub data Study {
  readings: List<Reading> = [],
  contours: List<Contour> = [],
  fit_kind: FitKind = :two_segments,
  // Where she put the break, as a √area in km, or none to leave that to the page. A fit may have to
  // put it elsewhere while a contour is dropped, but never changes this.
  chosen_break: F64? = none,
  density: Density = 1000,
  rock_density: RockDensity = 2500,
  // The power law's limits as she typed them. A fit may nudge them too, and never changes these.
  near_limit: TypedLimit? = none,
  far_limit: TypedLimit? = none,
}

// Work that's saved in people's browsers has this spelling.
pub Study is Json { fit_kind as "method" }

pub fn Study.limit(self, end: End) -> TypedLimit? {
  if end == :near { @near_limit } else { @far_limit }
}

pub fn Study.set_limit(edit self, end: End, limit: TypedLimit?) {
  if end == :near { @near_limit = limit } else { @far_limit = limit }
}

pub fn Study.contour(self, id: Int) -> Contour? { @contours.first_where(it => it.id == id) }

// Every contour, from the innermost to the outermost.
pub fn Study.outward(self) -> List<Contour> {
  @contours.sorted_by(it => (it.area(), -it.thickness))
}

pub fn Study.kept(self) -> List<Contour> { @outward().filter(it => not it.is_dropped) }

// Returns the new contour's id.
pub fn Study.add(edit self, thickness: Thickness, take extent: Extent) -> ignorable Int {
  claim every contour in old @contours { contour.id != result }

  id = (@contours.map(it => it.id).max() else 0) + 1
  @contours.push(Contour { id, thickness, extent })
  id
}

pub fn Study.remove(edit self, id: Int) { @contours.retain(it => it.id != id) }

pub fn Study.set_thickness(edit self, id: Int, thickness: Thickness) {
  for edit contour in @contours {
    if contour.id == id { contour.thickness = thickness }
  }
}

pub fn Study.set_extent(edit self, id: Int, extent: Extent) {
  for edit contour in @contours {
    if contour.id == id { contour.extent = extent }
  }
}

pub fn Study.set_dropped(edit self, id: Int, is_dropped: Bool) {
  // Nothing changes but that one contour's mark.
  claim identical(self, Study { ..old self, contours: @contours })
  claim @contours.size == old @contours.size
  claim every i, was in old @contours {
    identical(@contours[i], if was.id == id { Contour { ..was, is_dropped } } else { was })
  }

  for edit contour in @contours {
    if contour.id == id { contour.is_dropped = is_dropped }
  }
}
