// A field for one of the study's numbers. It shows what the study holds, except while she's typing.
import widgets/toasts
import ../commands { run }
import ../keys
import ../rules/numerals { Unreadable }

// `on.entry` gets her text when she presses Enter or leaves the field, and may turn it down.
pub view StudyField(held: Str, on.entry: Text, ...input) {
  var typed: Text? = none
  var is_taken_back = false
  live shown = if @typed is some(text) and not @is_taken_back { text } else { Text(held) }

  // Another tab may change the number under her.
  task follow_study {
    restart on held

    @typed = none
  }

  fn enter() {
    if @typed.take() is some(text) and not @is_taken_back { on.entry(text) }
  }

  fn press(event: KeyEvent) {
    command = keys.command_for(event) else return
    if command == :escape { return }

    event.prevent_default()
    if @typed is none { run(command) } else { @is_taken_back = command == :undo }
  }

  <input
    value={@shown}
    on.input={(@typed, @is_taken_back) = (value, false)}
    on.change={enter()}
    on.blur={enter()}
    on.keydown.enter={enter()}
    on.keydown={press(event)}
    // The browser's own Undo knows nothing of the study, and reaches here from other fields too.
    on.beforeinput={if event.input_type.starts_with("history") { event.prevent_default() }}
    ...
  />
}

// Tells her why an entry is turned down. `subject` is what it would have changed.
pub fn turn_down(reason: Unreadable, subject: Str = "It") {
  toasts.show("{reason.problem} {subject} hasn’t changed.", kind: :error, duration: 10s)
}
