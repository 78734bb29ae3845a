// The dialogs for pasting areas and readings. Nothing is taken until every line can be read.
import icons { Icon }
import widgets/dialog
import ../rules/pasting { Mistake }
import ../state/desk
import ../state/selection

const most_mistakes_shown = 4

// These outlast the views, which go while she draws or opens another eruption.
var typed_areas = ""
var typed_readings = ""

pub view PasteAreas() {
  var is_open = false
  var replaces = false
  live pasted =
    pasting.areas(@typed_areas, existing: if @replaces { 0 } else { desk.study.contours.size })

  fn accept() {
    if not @pasted.is_usable() { return }
    desk.change(study => {
      if @replaces { (study.contours, study.chosen_break) = ([], none) }
      for (thickness, area) in @pasted.rows { study.add(thickness, :pasted(area)) }
    })

    selection.clear()
    (@is_open, @typed_areas, @replaces) = (false, "", false)
  }

  <button on.click={@is_open = true}><Icon name={icons.clipboard_paste}/>"Paste areas"</button>
  if @is_open {
    <dialog.Dialog aria-label="Areas" on.close={@is_open = false}>
      <form class="paste" on.submit={accept()}>
        <h2>"Contours by their areas"</h2>
        <label>
          "On each line, a thickness in cm and an area in km²"
          <textarea
            autofocus
            placeholder="20, 45\n10, 130\n5, 410"
            value={edit @typed_areas}
          ></textarea>
        </label>
        <Mistakes mistakes={@pasted.mistakes}/>
        if not desk.study.contours.is_empty() {
          <label>
            <input type="checkbox" checked={edit @replaces}/>"Replace the contours that are there"
          </label>
        }
        <footer>
          <button type="button" on.click={@is_open = false}>"Cancel"</button>
          <button class="primary" disabled={not @pasted.is_usable()}>
            "Use {@pasted.rows.size.with_noun("contour", "contours")}"
          </button>
        </footer>
      </form>
    </dialog.Dialog>
  }
}

pub view PasteReadings() {
  var is_open = false
  live pasted = pasting.readings(@typed_readings)

  fn accept() {
    if not @pasted.is_usable() { return }
    desk.change(study => study.readings = @pasted.rows)
    selection.clear()
    (@is_open, @typed_readings) = (false, "")
  }

  <button on.click={@is_open = true}><Icon name={icons.map_pin}/>"Paste readings"</button>
  if @is_open {
    <dialog.Dialog aria-label="Readings" on.close={@is_open = false}>
      <form class="paste" on.submit={accept()}>
        <h2>"Readings for the map"</h2>
        <label>
          "On each line, a site, its km east and north of the vent, and its depth in cm"
          <textarea
            autofocus
            placeholder="School, 6.2, 1.5, 14\nBridge, -2, -8.4, 0.5"
            value={edit @typed_readings}
          ></textarea>
        </label>
        <p class="hint">
          "West and south are negative. These replace any readings that are on the map."
        </p>
        <Mistakes mistakes={@pasted.mistakes}/>
        <footer>
          <button type="button" on.click={@is_open = false}>"Cancel"</button>
          <button class="primary" disabled={not @pasted.is_usable()}>
            "Use {@pasted.rows.size.with_noun("reading", "readings")}"
          </button>
        </footer>
      </form>
    </dialog.Dialog>
  }
}

view Mistakes(mistakes: [Mistake]) {
  <div class="mistakes" role="status">
    for mistake in mistakes[..min(mistakes.size, most_mistakes_shown)] {
      <p class="danger">"Line {mistake.line_number}: {mistake.problem}"</p>
    }
    if mistakes.size > most_mistakes_shown { <p>"In all, {mistakes.size} lines can’t be read."</p> }
  </div>
}
