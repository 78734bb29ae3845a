// Dropping, restoring, correcting and deleting one contour.
import widgets/dialog
import ../rules/study { Contour }
import ../rules/units { Area, Thickness }
import ../state/desk

// The id of the contour whose dialog is open.
var editing: Int? = none

pub view ContourButtons(contour: Contour) {
  verb = if contour.is_dropped { "Restore" } else { "Drop" }

  <span class="contour-buttons">
    <button
      class="small"
      aria-label="{verb} the {contour.name()} contour"
      on.click={desk.change(it => it.set_dropped(contour.id, not contour.is_dropped))}
    >
      {verb}
    </button>
    <button
      class="ghost small"
      aria-label="Edit the {contour.name()} contour"
      on.click={@editing = contour.id}
    >
      "Edit"
    </button>
  </span>
}

// The page draws this once.
pub view ContourEditor() {
  id = @editing else return
  contour = desk.study.contour(id) else return

  <dialog.Dialog aria-label="Edit a contour" on.close={@editing = none}>
    // If another tab changes these numbers, the form starts again from them.
    <ContourForm contour={contour} key="{id} {contour.thickness} {contour.area()}"/>
  </dialog.Dialog>
}

view ContourForm(contour: Contour) {
  var thickness: Thickness? = contour.thickness
  var area: Area? = contour.area()

  fn save() {
    (some(new_thickness), some(new_area)) = (@thickness, @area) else return
    desk.change(study => {
      study.set_thickness(contour.id, new_thickness)
      if contour.extent is :pasted(_) { study.set_extent(contour.id, :pasted(new_area)) }
    })

    @editing = none
  }

  fn delete() {
    desk.change(it => it.remove(contour.id))
    @editing = none
  }

  <form on.submit={save()}>
    <h2>"The {contour.name()} contour"</h2>
    <label>"Thickness in cm" <input inputmode="decimal" required value={edit @thickness}/></label>
    if contour.extent is :pasted(_) {
      <label>"Area in km²" <input inputmode="decimal" required value={edit @area}/></label>
    }
    <footer>
      <button type="button" class="ghost danger" on.click={delete()}>"Delete"</button>
      <button type="button" on.click={@editing = none}>"Cancel"</button>
      <button class="primary">"Save"</button>
    </footer>
  </form>
}
