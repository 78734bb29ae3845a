// The attempts that she has kept, set beside the current working.
import icons { Icon }
import extra/data_table
import widgets/toasts
import ../explain/decisions { decisions }
import ../rules/caution { caution_about }
import ../rules/dense_rock { dense_rock_of }
import ../rules/variants { Variant }
import ../state/desk
import ../state/selection
import ./comparison { BriefCaution, Comparison }
import ./download { DownloadButton }
import ./leaving { go_to }
import ./number { Number }
import ./tables { numbers }

pub view KeepButton(...button) {
  <button
    disabled={desk.kept_as is not none or desk.study.contours.is_empty()}
    on.click={desk.keep_attempt()}
    ...
  >
    <Icon name={icons.bookmark}/>
    if desk.kept_as is some(id) { "Kept as attempt {id}" } else { "Keep this attempt" }
  </button>
}

pub view Attempts() {
  live columns = [
    numbers("extrapolated", "Hatched"),
    numbers("mass", "Mass"),
    data_table.actions_column("Changes", width: 96),
  ]

  <section id="attempts" class="step attempts" aria-label="Compare attempts">
    <h2>"Compare attempts"</h2>
    <p>
      "Keep an attempt, change your mind about something, and see the two side by side. "
      "You can go back to any that you keep."
    </p>
    <div class="toolbar"><KeepButton/><DownloadButton/></div>
    if not desk.attempts.is_empty() {
      <Comparison
        label="Attempts"
        variants={desk.attempts + desk.trials[..1]}
        more_columns={@columns}
        other_cell={Cell}
      />
    }
  </section>
}

view Cell(variant: Variant, field: Text) {
  match field {
    "title" => <div class="about">
      <strong>{variant.title}</strong> <small>{decisions(variant.working)}</small>
      <BriefCaution caution={caution_about(variant.working)}/>
    </div>
    "extrapolated" => <Number figure={:extrapolated} basis={variant.basis}/>
    "mass" => <div>
      <Number figure={:mass} basis={variant.basis}/>
      <AsDenseRock variant={variant}/>
    </div>
    // When an attempt is forgotten, the next one moves into its row. That one gets new buttons, so
    // the focus falls back to here, and a second Enter presses nothing.
    else => <span class="attempt-buttons" tabindex="-1">
      if variant.basis is :attempt(id) { <AttemptButtons id={id} key={id}/> }
    </span>
  }
}

view AttemptButtons(id: Int) {
  <button
    class="ghost icon small"
    aria-label="Go back to attempt {id}"
    data-tip="Go back to this"
    on.click={go_to(:attempt(id))}
  >
    <Icon name={icons.rotate_ccw}/>
  </button>
  <button
    class="ghost icon small"
    aria-label="Forget attempt {id}"
    data-tip="Forget this"
    // Stet drops a second click on a new button for half a second, but a double click can be
    // slower.
    on.click={if event.click_count <= 1 { forget(id) }}
  >
    <Icon name={icons.trash}/>
  </button>
}

// This goes under the mass, since the table has no room for another column.
view AsDenseRock(variant: Variant) {
  <p class="as-dense-rock">
    if variant.working.portions() is none {
      "Rock density "
    } else if dense_rock_of(variant.working) is none {
      "No dense rock: the ash is denser than rock of "
    } else {
      <Number figure={:dense_total} basis={variant.basis}/> " of dense rock, at "
    }
    <Number figure={:rock_density} basis={variant.basis}/>
  </p>
}

fn forget(id: Int) {
  selection.clear()
  desk.forget_attempt(id)
  toasts.show("Attempt {id} is forgotten. Undo brings it back.")
}
