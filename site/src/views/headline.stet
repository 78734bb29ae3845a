// The answer, or the reason that there isn't one.
import ../explain/among_fits { among_the_fits }
import ../explain/cautions { caution_in_full }
import ../explain/refusals { reason_for }
import ../rules/caution { Caution, caution_about }
import ../rules/portions { Portions, Zone }
import ../state/desk
import ./number { Number }
import ./phrase { Phrase }

pub view Headline() {
  <section id="answer" class="headline" aria-label="The answer">
    match desk.current.outcome {
      :volume(portions) => <Answer portions={portions}/>
      :refused(refusal) => {
        <h2>
          if refusal is :too_few_contours | :too_few_for_weibull {
            "No volume yet."
          } else {
            "No volume can be given."
          }
        </h2>
        <p class="refusal" role="status">{reason_for(desk.current, refusal)}</p>
      }
    }
  </section>
}

view Answer(portions: Portions) {
  <h2>
    <span>"About " <Number figure={:total}/> " of ash fell. "</span>
    <span class="unmeasured">
      <Number figure={:extrapolated}/> " of it lies where nobody measured."
    </span>
  </h2>
  if caution_about(desk.current) is some(caution) { <FullCaution caution={caution}/> }
  <AmongTheFits/>
  <PortionBar portions={portions}/>
  <dl class="portions">
    for zone in Zone.all {
      <div class={zone.name}>
        <dt>{zone.title}</dt>
        <dd class="amount">
          <Number figure={:portion(zone)}/> " · " <Number figure={:share(zone)}/>
        </dd>
        <dd class="standing">
          if zone.is_extrapolated { "Extrapolated" } else { "Measured" }
        </dd>
      </div>
    }
  </dl>
}

view FullCaution(caution: Caution) {
  <p class="callout caution" role="status">
    <strong>"Caution: "</strong>
    <Phrase terms={caution_in_full(caution)}>
      view number(figure) { <Number figure={figure} is_exact={true}/> }
    </Phrase>
  </p>
}

view AmongTheFits() {
  <p class="among-fits">
    <Phrase terms={among_the_fits(desk.current, desk.fits)}>
      view number(basis) {
        fit_kind = desk.variant(basis)?.working.fit_kind() else return
        <Number figure={:total} basis={basis} description="Total volume with {fit_kind.title}"/>
      }
    </Phrase>
  </p>
}

// The sentences beside a bar give its numbers, so screen readers can skip it.
pub view PortionBar(portions: Portions) {
  <div class="bar" aria-hidden="true">
    for zone in Zone.all {
      percent = (100.0 * F64(portions.in_zone(zone)) / F64(portions.total())).round_to(2)
      <div class={zone.name} class.hatched={zone.is_extrapolated} style.width="{percent}%"></div>
    }
  </div>
}
