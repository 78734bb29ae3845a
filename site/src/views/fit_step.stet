import ../charts/thinning_plot { ThinningPlot }
import ../explain/summary { reason_for }
import ../rules/fit { Fit, Placement }
import ../rules/study { Method }
import ../state/desk
import ./number { Number }
import ./step { Step }

pub view FitStep(fit: Fit) {
  <Step number={2} title="Find how fast it thins" class="fit">
    <p>
      "Each dot is a contour. On these axes, ash tends to lie along a straight line, or along two: "
      "coarse grains drop out close to the vent, and fine ones drift on."
    </p>
    <div class="toolbar">
      <div class="segmented" role="group" aria-label="Segments to fit">
        <MethodButton method={:one_segment} label="One segment"/>
        <MethodButton method={:two_segments} label="Two segments"/>
      </div>
      if fit.joint() is some(joint) { <BreakStatus placement={joint.placement}/> }
    </div>
    <ThinningPlot fit={fit}/>
    <Equations fit={fit}/>
    if desk.current.outcome is :refused(refusal) {
      <p class="caution">
        <strong>"The working stops here. "</strong> {reason_for(desk.current, refusal)}
      </p>
    }
    for caution in cautions(fit, desk.study.method) { <p class="caution">{caution}</p> }
  </Step>
}

view MethodButton(method: Method, label: Str) {
  <button
    aria-pressed={desk.study.method == method}
    on.click={desk.change(it => it.method = method)}
  >
    {label}
  </button>
}

view BreakStatus(placement: Placement) {
  <span>"The break is at " <Number figure={:break_position}/> ", {describe(placement)}"</span>
  if desk.study.chosen_break is not none {
    <button class="small" on.click={desk.change(it => it.chosen_break = none)}>
      "Let the page place it"
    </button>
  }
}

table describe(placement: Placement) -> Str {
  :at_crossing => "where the best two lines cross. Try dragging it."
  :on_contour  => "on the contour where it fits best. Try dragging it."
  :chosen      => "where you put it."
  :nudged      => "as near to your choice as it can be."
}

view Equations(fit: Fit) {
  <div class="equations">
    for segment in fit.segments() key segment.side.name {
      <p class={segment.side.name}>
        <strong>"The {segment.side.title}"</strong>
        "thickness = " <Number figure={:line(segment.side, :vent_thickness)}/>
        " × exp(−k √area), with k = " <Number figure={:line(segment.side, :thinning)}/>
      </p>
    }
  </div>
}

fn cautions(fit: Fit, method: Method) -> List<Text> {
  var found = List<Text>()
  if method == :two_segments and fit is :one(_) {
    found.push("Two segments need four contours of different areas, so there’s only one for now.")
  }

  if fit is :two(inner, _, _) and inner.line.thinning <= 0.0 {
    found.push(
      "The inner segment doesn’t thin with distance, so the near portion may be far too small."
    )
  }

  // Joined segments rest on each other's contours too.
  verb = if fit is :one(_) { "rests on" } else { "spans" }
  for segment in fit.segments().filter(it => it.own.points.size == 2) {
    found.push("The {segment.side.title} {verb} only two contours, so nothing checks it.")
  }

  found
}
