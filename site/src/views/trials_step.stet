import ../rules/caution { cautions_about }
import ../rules/variants
import ../state/desk
import ./comparison { BriefCaution, Comparison }
import ./number { Number }
import ./step { Step }

pub view TrialsStep() {
  live cautions = cautions_about(desk.trials)

  (least, greatest) = variants.extremes(desk.trials) else return

  <Step number={5} title="See how firm it is" class="trials">
    <p class="range">
      "Here is the same working, with one decision changed at a time. "
      if least != greatest {
        "The answer runs from " <Number figure={:total} basis={least}/>
        " to " <Number figure={:total} basis={greatest}/> ". "
      }
      if desk.trials.any(it => it.working.portions() is none) {
        <strong>"A single change can leave no volume at all. "</strong>
      }
    </p>
    <Comparison label="Trials" variants={desk.trials}>
      view other_cell(variant, _) {
        <div>"{variant.title}" <BriefCaution caution={@cautions.get(variant.basis)}/></div>
      }
    </Comparison>
    <p class="callout">
      "This isn’t a confidence interval. Every trial assumes that its own fit holds through the "
      "hatching, and the power law’s depend on its limits too. A real deposit may follow none of "
      "these fits there, so the true volume may be larger or smaller than any of them."
    </p>
  </Step>
}
