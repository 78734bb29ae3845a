// What the page's keys do, and the buttons that do the same.
import widgets/shortcuts
import ./map/sketch
import ./state/desk
import ./state/drag
import ./state/selection

pub type Command = undo | redo | escape

pub const commands: List<shortcuts.Command<Command>> = [
  shortcuts.Command { id: :undo, label: "Undo", keys: "mod+z" },
  shortcuts.Command { id: :redo, label: "Redo", keys: "mod+shift+z" },
  shortcuts.Command { id: :escape, label: "Cancel", keys: "escape" },
]

pub fn run(command: Command) {
  if drag.cancel() { return }
  match command {
    :undo if sketch.has_points => sketch.take_back()
    :undo => desk.undo()
    :redo if sketch.can_put_back => sketch.put_back()
    :redo => desk.redo()
    :escape if sketch.is_drawing => sketch.abandon()
    :escape => selection.clear()
  }
}
