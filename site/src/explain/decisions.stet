// What an attempt's row and the download say about how a working was arrived at.
import ../rules/power_law { End }
import ../rules/printing { listed, precise, significant }
import ../rules/working { Working }
import ./figures { known_value }

// The choices that tell one attempt from another.
pub fn decisions(working: Working) -> Text {
  var text = working.points.size.with_noun("contour", "contours")
  dropped = working.study.outward().filter(it => it.is_dropped).map(it => precise(it.thickness))
  if not dropped.is_empty() { text += ", without {listed(dropped)} cm" }

  text += ". {working.fit_kind().label}"
  if working.segments()?.joint() is some(joint) { text += ". Break at {significant(joint.x)} km" }
  if working.fit is some(:power_law(_)) {
    limits = End.all.map(end => known_value(working, :limit(end)).shown.number)
    text += ", with limits of {listed(limits)} km"
  }

  "{text}. Density {working.study.density.with_commas()} kg/m³."
}
