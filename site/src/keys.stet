// The page's keys. commands.stet says what they do.
import widgets/shortcuts

pub type Command = undo | redo | escape

pub const bindings: List<shortcuts.Command<Command>> = [
  shortcuts.Command { id: :undo, label: "Undo", keys: "mod+z" },
  shortcuts.Command { id: :redo, label: "Redo", keys: "mod+shift+z" },
  shortcuts.Command { id: :escape, label: "Cancel", keys: "escape" },
]

// The page doesn't hear Undo or Redo from a text field, so a field that wants them asks this.
pub fn command_for(event: KeyEvent) -> Command? {
  pressed = try shortcuts.keys_of(event)
  bindings.first_where(it => it.keys == pressed)?.id
}
