import ../map/map { AshMap }
import ./contour_table { ContourTable }
import ./step { Step }

pub view ContourStep() {
  <Step number={1} title="Draw round the ash">
    <AshMap/>
    <p>
      "A contour encloses the ground where the ash is at least so deep. Only its area goes into the "
      "sums. If you doubt one, drop it. Restoring it brings back exactly the answer that you had."
    </p>
    <ContourTable/>
  </Step>
}
