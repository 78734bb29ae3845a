import ../charts/thinning_plot { ThinningPlot }
import ../explain/refusals { reason_for }
import ../rules/fit as fit { Fit }
import ../rules/segments { Placement, Segments }
import ../rules/study { FitKind }
import ../rules/working { Working }
import ../state/desk
import ./limit_fields { LimitFields }
import ./number { Number }
import ./step { Step }

// The kept contours run from `from` to `to`. She can choose another fit even if they're too few for
// this one.
pub view FitStep(from: F64, to: F64) {
  fit = desk.current.fit

  <Step number={2} title="Find how fast it thins" class="fit">
    <p>
      "Each dot is a contour. On these axes, ash tends to lie along a straight line, or along two: "
      "coarse grains drop out close to the vent, and fine ones drift on. A power law or a Weibull "
      "curve follows that bend without a break."
    </p>
    <div class="toolbar">
      <div class="segmented" role="group" aria-label="Fit">
        for fit_kind in FitKind.all { <FitButton fit_kind={fit_kind}/> }
      </div>
      if desk.current.segments()?.joint() is some(joint) {
        <BreakStatus placement={joint.placement}/>
      }
    </div>
    if fit is some(:power_law(law)) { <LimitFields law={law}/> }
    <ThinningPlot fit={fit} from={from} to={to}/>
    if fit is some(found) { <Equations fit={found}/> }
    if desk.current.outcome is :refused(refusal) {
      <p class="callout">
        <strong>"The working stops here. "</strong> {reason_for(desk.current, refusal)}
      </p>
    }
    for note in notes_under_plot(desk.current) { <p class="callout">{note}</p> }
    <TypicalMisses/>
  </Step>
}

view FitButton(fit_kind: FitKind) {
  <button
    aria-pressed={desk.study.fit_kind == fit_kind}
    on.click={desk.change(it => it.fit_kind = fit_kind)}
  >
    {fit_kind.label}
  </button>
}

view BreakStatus(placement: Placement) {
  <span>"The break is at " <Number figure={:break_position}/> ", {describe(placement)}"</span>
  if desk.study.chosen_break is not none {
    <button class="small" on.click={desk.change(it => it.chosen_break = none)}>
      "Let the page place it"
    </button>
  }
}

table describe(placement: Placement) -> Str {
  :at_crossing => "where the best two lines cross. Try dragging it."
  :on_contour  => "on the contour where it fits best. Try dragging it."
  :chosen      => "where you put it."
  :nudged      => "as near to your choice as it can be."
}

view Equations(fit: Fit) {
  <div class="equations">
    match fit {
      :segments(segments) => {
        for segment in segments.list() key segment.side.name {
          <p class={segment.side.name}>
            <strong>"The {segment.side.title}"</strong>
            "thickness = " <Number figure={:line(segment.side, :vent_thickness)}/>
            " × exp(−k √area), with k = " <Number figure={:line(segment.side, :thinning)}/>
          </p>
        }
      }
      :power_law(_) => <p class="only">
        <strong>"The power law"</strong>
        "thickness = " <Number figure={:curve(:coefficient)}/> " × x" <sup>"−m"</sup>
        ", where x is √area in km, with m = " <Number figure={:curve(:fall)}/>
      </p>
      :weibull(curve) => <p class="only">
        <strong>"The Weibull curve"</strong>
        "thickness = θ × (x/λ)" <sup>"n−2"</sup> " × exp(−(x/λ)" <sup>"n"</sup>
        "), where x is √area, with n = " <Number figure={:curve(:shape)}/>
        if curve.fall() > 0.0 {
          ", λ = " <Number figure={:curve(:lambda)}/> " and θ = " <Number figure={:curve(:theta)}/>
        } else {
          ". There’s no λ or θ, since the fall of its line is " <Number figure={:curve(:fall)}/>
        }
      </p>
    }
  </div>
}

view TypicalMisses() {
  fits = desk.fits.filter(it => it.working.portions() is not none)

  if fits.is_empty() { return }

  <div class="misses">
    <p>"Each fit’s typical miss, in ln(thickness)"</p>
    <dl>
      for variant in fits key variant.working.study.fit_kind.name {
        <div class.chosen={variant.basis == :current}>
          <dt>{variant.working.fit_kind().label}</dt>
          <dd><Number figure={:typical_miss} basis={variant.basis}/></dd>
        </div>
      }
    </dl>
  </div>
}

// These aren't cautions, so the headline and the download don't have them.
fn notes_under_plot(working: Working) -> List<Text> {
  match working.fit {
    some(:segments(segments)) => notes_about(segments, working.study.fit_kind)
    some(:power_law(_)) if working.points.size == 2 => [
      "The power law rests on only two contours, so nothing checks it.",
    ]
    else => []
  }
}

fn notes_about(segments: Segments, asked_for: FitKind) -> List<Text> {
  var found = List<Text>()
  if asked_for == :two_segments and segments is :one(_) {
    found.push("Two segments need four contours of different areas, so there’s only one for now.")
  }

  if segments is :two(inner, _, _) and inner.line.thinning <= 0.0 {
    found.push(
      "The inner segment doesn’t thin with distance, so the near portion may be far too small."
    )
  }

  // Joined segments rest on each other's contours too.
  verb = if segments is :one(_) { "rests on" } else { "spans" }
  for segment in segments.list().filter(it => it.own.points.size == 2) {
    found.push("The {segment.side.title} {verb} only two contours, so nothing checks it.")
  }

  found
}
