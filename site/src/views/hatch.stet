// The SVG pattern that marks whatever is extrapolated.
pub view Hatch(id: HtmlName, scale: F64 = 1.0) {
  <defs>
    <pattern
      id={id}
      width="5.66"
      height="5.66"
      patternUnits="userSpaceOnUse"
      patternTransform="rotate(45) scale({scale})"
    >
      <rect class="hatch-line" width="1.3" height="5.66"/>
    </pattern>
  </defs>
}
