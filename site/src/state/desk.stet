// The eruption that's open, and its working.
import ../rules/working { work_out }
import ../samples/eruptions { Eruption }

pub var eruption = Eruption.april

pub live study = @eruption.first_study()
pub live current = work_out(@study)

pub fn open(next: Eruption) { @eruption = next }
