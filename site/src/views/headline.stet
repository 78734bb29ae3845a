// The answer, or the reason that there isn't one.
import ../rules/portions { Portions, Zone }
import ../rules/working { Refusal, Working }
import ../state/desk
import ./number { Number }

pub view Headline() {
  <section id="answer" class="headline" aria-label="The answer">
    match desk.current.outcome {
      :volume(portions) => <Answer portions={portions}/>
      :refused(refusal) => {
        <h2>"No volume can be given."</h2>
        <p class="refusal" role="status">{reason_for(desk.current, refusal)}</p>
      }
    }
  </section>
}

view Answer(portions: Portions) {
  <h2>
    <span>"About " <Number figure={:total}/> " of ash fell. "</span>
    <span class="unmeasured">
      <Number figure={:extrapolated}/> " of it lies where nobody measured."
    </span>
  </h2>
  <PortionBar portions={portions}/>
  <dl class="portions">
    for zone in Zone.all {
      <div class={zone.name}>
        <dt>{zone.title}</dt>
        <dd class="amount">
          <Number figure={:portion(zone)}/> " · " <Number figure={:share(zone)}/>
        </dd>
        <dd class="standing">
          if zone.is_extrapolated { "Extrapolated" } else { "Measured" }
        </dd>
      </div>
    }
  </dl>
}

// The sentences beside a bar give its numbers, so screen readers can skip it.
pub view PortionBar(portions: Portions) {
  <div class="bar" aria-hidden="true">
    for zone in Zone.all {
      percent = (100.0 * F64(portions.in_zone(zone)) / F64(portions.total())).round_to(2)
      <div class={zone.name} class.hatched={zone.is_extrapolated} style.width="{percent}%"></div>
    }
  </div>
}

pub fn reason_for(working: Working, refusal: Refusal) -> Text {
  outer = working.fit?.outermost().side.title else "line"
  match refusal {
    :too_few_contours =>
      "It takes at least two contours of different areas to fit a line. Draw some "
        + "on the map, paste their areas, or restore any that you dropped."
    :does_not_thin =>
      "The {outer} doesn’t thin with distance. Followed outward, its ash would never "
        + "run out, so the volume would be infinite. Check its contours, and correct or drop any that you doubt."
    :too_large(:distant) =>
      "The {outer} thins so slowly that over 100,000 km³ would lie beyond the "
        + "last contour, which is far more than any known eruption. Check its contours."
    :too_large(_) => "The fit puts over 100,000 km³ of ash inside the contours, which is far more "
      + "than any known eruption. Check the units, and look for two contours of almost the same area."
    :too_small => "These contours hold only about a cubic metre of ash, or less. Check that the "
      + "thicknesses are in cm and the areas in km²."
  }
}
