// What the page's keys do, and the buttons that do the same.
import ./keys { Command }
import ./map/sketch
import ./state/desk
import ./state/drag
import ./state/selection

type Effect = take_back_point | put_back_point | undo_change | redo_change | abandon_line | deselect

// A line that she's drawing comes before the study. This is none if there's nothing to do.
fn effect_of(command: Command) -> Effect? {
  match command {
    :undo if sketch.has_points => :take_back_point
    :undo if desk.can_undo => :undo_change
    :redo if sketch.can_put_back => :put_back_point
    :redo if desk.can_redo => :redo_change
    :undo | :redo => none
    :escape if sketch.is_drawing => :abandon_line
    :escape => :deselect
  }
}

pub fn can_run(command: Command) -> Bool { effect_of(command) is not none }

pub fn run(command: Command) {
  if drag.cancel() { return }
  effect = effect_of(command) else return
  match effect {
    :take_back_point => sketch.take_back()
    :put_back_point => sketch.put_back()
    :undo_change => desk.undo()
    :redo_change => desk.redo()
    :abandon_line => sketch.abandon()
    :deselect => selection.clear()
  }
}
