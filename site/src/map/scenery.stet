// The parts of the map that play no part in the sums.
import ../rules/geometry { point, vent }
import ../rules/printing { precise }
import ../samples/orrel
import ./camera { Pin }

pub view Country() {
  <path class="sea" d={camera.ground.closed_path(orrel.sea)}/>
  for i, ring in orrel.relief key i { <path class="relief" d={camera.ground.closed_path(ring)}/> }
}

pub view PlaceNames() {
  for town in orrel.towns {
    <Pin place={town.place}>
      <rect class="town" x="-3" y="-3" width="6" height="6"/>
      <text class="place-name" x="-7" y="4" text-anchor="end">{town.name}</text>
    </Pin>
  }
  <Pin place={point(65.0, -7.0)}><text class="place-name" text-anchor="end">"Ansel Bay"</text></Pin>
}

pub view Vent() {
  <Pin place={vent}><path class="vent" d="M0 -7L7 5H-7Z"/></Pin>
}

// Its length is a share of the map's, since the page isn't told how wide the map is on paper.
pub view ScaleBar() {
  km = printing.round_step(50.0 / camera.pixels_per_km)

  <div class="scale-bar" style.width="{100.0 * km / camera.km_across}%">"{precise(km)} km"</div>
}
