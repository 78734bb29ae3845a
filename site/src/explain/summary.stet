// A working in plain words.
import ../rules/printing { listed, precise, significant }
import ../rules/working { Working }

// The choices that tell one attempt from another.
pub fn decisions(working: Working) -> Text {
  var text = working.points.size.with_noun("contour", "contours")
  dropped = working.study.outward().filter(it => it.is_dropped).map(it => precise(it.thickness))
  if not dropped.is_empty() { text += ", without {listed(dropped)} cm" }

  text += match working.fit {
    some(:one(_)) => ". One segment"
    some(:two(_, _, joint)) => ". Break at {significant(joint.x)} km"
    none => ""
  }

  "{text}. Density {working.study.density.with_commas()} kg/m³."
}
