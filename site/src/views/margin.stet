// The margin stays in view. It has the answer so far, and the arithmetic of the selected number.
import icons { Icon }
import ../explain/arithmetic
import ../explain/figures { Figure, value_of }
import ../explain/sum { Sum }
import ../rules/printing { listed, precise }
import ../rules/working { Working }
import ../state/desk
import ../state/selection
import ./attempts { KeepButton }
import ./contour_buttons { ContourButtons }
import ./headline { PortionBar }
import ./number { Number }
import ./phrase { Phrase }

pub view Margin() {
  <aside
    class="margin"
    class.is-open={selection.selected is not none and selection.variant is not none}
    aria-label="Arithmetic"
  >
    <Tally/>
    <div id="arithmetic" class="arithmetic" tabindex="-1" aria-live="polite">
      if selection.selected is some(figure) and selection.variant is some(variant) {
        if variant.basis != :current { <p class="basis">{variant.title}</p> }
        <Arithmetic working={variant.working} figure={figure}/>
        if selection.contour is some(contour) { <ContourButtons contour={contour}/> }
      } else {
        <Invitation/>
      }
    </div>
    <footer>
      <KeepButton class="small"/>
      if not desk.attempts.is_empty() { <a href="#attempts">"Compare"</a> }
    </footer>
  </aside>
}

view Tally() {
  <div class="tally">
    if desk.current.portions() is some(portions) {
      <p>
        <strong><Number figure={:total}/></strong> <span>
          <Number figure={:extrapolated}/> " extrapolated"
        </span>
      </p>
      <PortionBar portions={portions}/>
    } else {
      <p><strong>"No volume"</strong> <a href="#answer">"See why"</a></p>
    }
  </div>
}

view Invitation() {
  <h2>"Every number shows its working"</h2>
  <p class="note">
    "Select any number with a dotted line under it. Its arithmetic appears here, and "
    <mark>"its sources light up"</mark>
    " across the page. You can follow them all the way back to the contours."
  </p>
}

view Arithmetic(working: Working, figure: Figure) {
  found = value_of(working, figure)

  <header>
    if selection.can_go_back {
      <button class="ghost icon small" aria-label="Back" on.click={selection.go_back()}>
        <Icon name={icons.arrow_left}/>
      </button>
    }
    <h2>{found?.title else "That number has gone"}</h2>
    <button class="ghost icon small" aria-label="Close the arithmetic" on.click={selection.clear()}>
      <Icon name={icons.x}/>
    </button>
  </header>
  if found is some(value) and arithmetic.explain(working, figure) is some(explanation) {
    <p class="value">{value.shown.text()}</p>
    <p class="note">{explanation.note}</p>
    if not explanation.counted.is_empty() {
      <p class="counted">
        for i, source in explanation.counted key i { <Source working={working} figure={source}/> }
      </p>
    }
    if explanation.sum is some(sum) {
      <div class="workings">
        if not explanation.formula.is_empty() { <p class="formula">{explanation.formula}</p> }
        <WrittenSum working={working} sum={sum}/>
        <p class="result">"= {value.exact.text()}"</p>
      </div>
      <p class="rests-on">{rests_on(working, figure)}</p>
      <p class="rests-on">"The page keeps more figures than it prints."</p>
    }
  } else {
    <p class="note">"It isn’t part of the working since your last change."</p>
  }
}

view WrittenSum(working: Working, sum: Sum) {
  for row, line in sum.lines key row {
    <p class="sum">
      <Phrase terms={line}>
        view number(source) { <Source working={working} figure={source}/> }
      </Phrase>
    </p>
  }
}

view Source(working: Working, figure: Figure) {
  fn follow() {
    selection.follow(figure)
    Window.focus("arithmetic")
  }

  value = value_of(working, figure) else return

  <button type="button" class="figure source" data-tip={value.title} on.click={follow()}>
    {value.in_a_sum()}
  </button>
}

fn rests_on(working: Working, figure: Figure) -> Text {
  ids = arithmetic.contours_behind(working, figure)
  names = working.study.outward().filter(it => ids.has(it.id)).map(it => precise(it.thickness))
  "Rests on the {listed(names)} cm {if names.size == 1 { "contour" } else { "contours" }}."
}
