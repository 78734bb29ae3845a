// Starting over and going back to an attempt, which both leave the current study behind.
import widgets/dialog
import ../rules/notebook { Reply }
import ../state/desk { Destination }
import ../state/selection

pub fn go_to(destination: Destination, reply: Reply? = none) {
  has_gone = desk.go_to(destination, reply)
  if has_gone and destination is :attempt(_) { selection.clear() }
}

// The page draws this once.
pub view LeavingDialog() {
  destination = desk.question?.destination else return
  title = match destination {
    :start => "Start over?"
    :attempt(id) => "Go back to attempt {id}?"
  }

  <dialog.Dialog aria-label={title} on.close={desk.withdraw_question()}>
    <form on.submit={go_to(destination, reply: :keep)}>
      <h2>{title}</h2>
      <p>
        "That will replace the current study, with its readings and contours, and you haven’t "
        "kept it. You can keep it as an attempt first."
      </p>
      <footer>
        <button type="button" class="ghost danger" on.click={go_to(destination, reply: :discard)}>
          "Discard and go on"
        </button>
        <button type="button" on.click={desk.withdraw_question()}>"Cancel"</button>
        <button class="primary" autofocus>"Keep and go on"</button>
      </footer>
    </form>
  </dialog.Dialog>
}
