// One eruption's work: the current study, and the attempts that she has kept.
import ./study { Study }
import ./variants { Attempt }

pub data Notebook { study: Study, attempts: List<Attempt> = [] }

// What she says should become of a study that isn't kept.
pub type Reply = keep | discard

pub fn Notebook.keep(edit self, study: Study) {
  id = (@attempts.last()?.id else 0) + 1
  @attempts.push(Attempt { id, study })
}

// Puts `next` in the place of the current study, or returns none if she has to be asked first.
// `first` is the eruption's starting study.
pub fn Notebook.moved_to(self, next: Study, first: Study, reply: Reply?) -> Notebook? {
  spec is_safe = @study == first or any it in @attempts { it.study == @study }
  claim (result is none) == (reply is none and not is_safe)

  // Unless she discards it, the study that she leaves can still be got back without Undo.
  claim if result is some(after) and reply != :discard {
    is_safe or any it in after.attempts { identical(it.study, @study) }
  }

  // She gets where she was going, no attempt is lost, and one is added only if she says to keep it.
  claim if result is some(after) {
    identical(after.study, next)
      and after.attempts.size == @attempts.size + Int(reply == :keep)
      and every i, was in @attempts { identical(after.attempts[i], was) }
  }

  if reply is none and @study != first and @attempts.all(it => it.study != @study) { return none }
  var after = Notebook { ..self, study: next }
  if reply == :keep { after.keep(@study) }
  after
}
