import ../charts/thinning_plot { ThinningPlot }
import ../rules/fit { Fit }
import ../rules/study { Method }
import ../state/desk
import ./number { Number }
import ./step { Step }

pub view FitStep(fit: Fit) {
  <Step number={2} title="Find how fast it thins" class="fit">
    <p>
      "Each dot is a contour. On these axes, ash tends to lie along a straight line, or along two: "
      "coarse grains drop out close to the vent, and fine ones drift on."
    </p>
    <div class="toolbar">
      <div class="segmented" role="group" aria-label="Segments to fit">
        <MethodButton method={:one_segment} label="One segment"/>
        <MethodButton method={:two_segments} label="Two segments"/>
      </div>
    </div>
    <ThinningPlot fit={fit}/>
    <Equations fit={fit}/>
    for caution in cautions(fit, desk.study.method) { <p class="caution">{caution}</p> }
  </Step>
}

view MethodButton(method: Method, label: Str) {
  <button
    aria-pressed={desk.study.method == method}
    on.click={desk.change(it => it.method = method)}
  >
    {label}
  </button>
}

view Equations(fit: Fit) {
  <div class="equations">
    for segment in fit.segments() key segment.side.name {
      <p class={segment.side.name}>
        <strong>"The {segment.side.title}"</strong>
        "thickness = " <Number figure={:line(segment.side, :vent_thickness)}/>
        " × exp(−k √area), with k = " <Number figure={:line(segment.side, :thinning)}/>
      </p>
    }
  </div>
}

fn cautions(fit: Fit, method: Method) -> List<Text> {
  var found = List<Text>()
  if method == :two_segments and fit is :one(_) {
    found.push("Two segments need four contours of different areas, so there’s only one for now.")
  }

  if fit is :two(inner, _, _) and inner.line.thinning <= 0.0 {
    found.push(
      "The inner segment doesn’t thin with distance, so the near portion may be far too small."
    )
  }

  for segment in fit.segments().filter(it => it.line.points.size == 2) {
    found.push("The {segment.side.title} rests on only two contours, so nothing checks it.")
  }

  found
}
