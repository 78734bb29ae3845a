import icons { Icon }
import ../map/map { AshMap }
import ../map/sketch { SketchTools }
import ../state/desk
import ./contour_table { ContourTable }
import ./paste { PasteAreas, PasteReadings }
import ./step { Step }

pub view ContourStep() {
  <Step number={1} title="Draw round the ash">
    <div class="map-tools">
      if sketch.is_drawing {
        <SketchTools/>
        <span class="hint">
          "Click or trace round the readings that light up, and end where you began. "
          "Or Tab until a cross appears, and use the arrows and Enter."
        </span>
      } else {
        <div class="toolbar">
          <button class="primary" on.click={sketch.begin()}>
            <Icon name={icons.pencil}/>"Draw a contour"
          </button>
          <PasteAreas/>
          if desk.eruption == :own { <PasteReadings/> }
        </div>
        <span class="hint">
          "Select a contour that was drawn, and drag its points to reshape it."
        </span>
      }
    </div>
    <AshMap/>
    <p>
      "A contour encloses the ground where the ash is at least so deep. Only its area goes into the "
      "sums. If you doubt one, drop it. Restoring it brings back exactly the answer that you had."
    </p>
    <ContourTable/>
  </Step>
}
