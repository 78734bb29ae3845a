// The map of readings and contours.
import ../explain/figures { Figure }
import ../rules/printing { precise }
import ../rules/study { Contour }
import ../state/desk
import ../state/selection
import ../views/hatch { Hatch }
import ./camera { Lens, Pin }
import ./frame { boundary_of, height, width }
import ./handles { Handles }
import ./labels { Labels }
import ./scenery
import ./sketch { SketchLayer }

live placed = Labels(desk.study, camera.pixels_per_km)

pub view AshMap() {
  <figure>
    <div class="map">
      <Lens>
        <svg
          viewBox="0 0 {width} {height}"
          role="group"
          aria-label="Readings and contours"
          style.--pixel="{camera.pixel}px"
        >
          <Hatch id="map-hatch" scale={camera.pixel * 1.4}/>
          if desk.eruption.is_mapped { <scenery.Country/> }
          <Deposit/>
          for contour in desk.study.outward() { <ContourLine contour={contour}/> }
          if desk.eruption.is_mapped { <scenery.PlaceNames/> }
          <scenery.Vent/>
          <Readings/>
          for contour in desk.study.outward() { <ContourLabel contour={contour}/> }
          if sketch.is_drawing { <SketchLayer/> } else { <Handles/> }
        </svg>
      </Lens>
      <scenery.ScaleBar/>
    </div>
    <figcaption class="key">
      <span>"▲ The vent"</span>
      <span>"● A reading, in cm"</span>
      <span><i class="swatch"></i>"Extrapolated"</span>
      if desk.study.contours.any(it => it.extent is :pasted(_)) {
        <span>"A pasted area is shown as a circle of that size."</span>
      }
      if not desk.study.readings.is_empty() { <ReadingFinder/> }
    </figcaption>
  </figure>
}

// The keyboard's way to a reading, since there are too many for each to be a stop for Tab.
view ReadingFinder() {
  live shown: Int? = if selection.selected is some(:depth(index)) { index } else { none }

  fn find(choice: Int?) {
    index = choice else return selection.clear()
    selection.select(:depth(index))
    camera.bring_into_view(desk.study.readings[index].place)
  }

  <select aria-label="Find a reading" value={@shown} on.change={find(value)}>
    <option value="">"Find a reading"</option>
    for index, reading in desk.study.readings key index {
      <option value="{index}">{reading.site}</option>
    }
  </select>
}

// Shades the ground between the contours, and hatches the rest.
view Deposit() {
  paths = desk.study.kept().map(it => camera.ground.closed_path(boundary_of(it)))

  for i, path in paths key i { <path class="deposit" d={path}/> }
  if paths.size >= 2 {
    <path class="bare" d={paths[0]}/>
    <path class="near" d={paths[0]} fill="url(#map-hatch)"/>
    <path
      class="distant"
      d="M0 0H{width}V{height}H0Z{paths[paths.size - 1]}"
      fill="url(#map-hatch)"
    />
  }
}

// A click on the line is a short cut to the area in the table, which the keyboard can reach.
view ContourLine(contour: Contour) {
  path = camera.ground.closed_path(boundary_of(contour))

  <g
    class="contour"
    role="presentation"
    class.lit={selection.lit_contours.has(contour.id)}
    class.dropped={contour.is_dropped}
    data-id={contour.id}
    on.click={selection.select(:contour(contour.id, :area))}
  >
    <path class="halo" d={path}/>
    <path class="line" d={path}/>
  </g>
}

view ContourLabel(contour: Contour) {
  place = @placed.contours.get(contour.id) else return
  half_width = 3.2 * F64(contour.name().size) + 4.0

  <Pin
    place={place}
    class="contour-label"
    role="presentation"
    class.dropped={contour.is_dropped}
    on.click={selection.select(:contour(contour.id, :area))}
  >
    <rect x={-half_width} y="-7.5" width={2.0 * half_width} height="15" rx="7.5"/>
    <text y="3.8">{contour.name()}</text>
  </Pin>
}

view Readings() {
  for index, reading in desk.study.readings key index {
    figure = Figure.depth(index)
    <Pin
      place={reading.place}
      class="reading"
      role="presentation"
      class.lit={selection.is_lit(figure) or sketch.should_enclose(reading)}
      on.click={selection.select(figure)}
    >
      <circle class="halo" r="9"/>
      <circle r="2.2"/>
      if @placed.readings.has(index) { <text x="5" y="4">{precise(reading.depth)}</text> }
    </Pin>
  }
}
