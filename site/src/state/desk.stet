// The eruption that's open and its working. Each eruption has a notebook, which is saved in the
// browser at every change.
import json { Json }
import storage
import extra/undo { History }
import ../rules/notebook { Notebook, Reply }
import ../rules/study { Study }
import ../rules/variants { Basis, Variant }
import ../rules/working { work_out }
import ../samples/eruptions { Eruption }

// An eruption has no notebook until it's changed. They're kept by the eruption's name.
data Shelf { notebooks: Map<Text, Notebook> = Map() }
Shelf is Json

live shelf =
  storage.slot("notebooks", Shelf {}, shows_notice: false, on.outside_change: yield_to_other_tab())

pub live is_unreadable = @shelf.is_unreadable

// Each save is of the whole shelf, so one that works makes up for all that failed before it.
pub live is_unsaved = @shelf.has_failed

var histories = Map<Eruption, History<Notebook>>()
var saved_by_this_tab = Map<Eruption, Notebook>()

// The study as it would be if the drag that's under way were let go.
var previewed: Study? = none

pub type Destination = start | attempt(id: Int)

// Where she was going when she had to be asked, and the notebook that she was asked about.
pub data Question { destination: Destination, about: Notebook }

pub var question: Question? = none

// Each browser tab remembers its own eruption through a reload. If it can't, no work is lost.
live opened = storage.slot("eruption", Text(""), area: :session, shows_notice: false)

pub live eruption = Eruption.from_name(@opened.value) else Eruption.april

live notebook = @shelf.value.notebooks.get(@eruption.name)
  else Notebook { study: @eruption.first_study() }

pub live saved_study = @notebook.study
pub live study = @previewed else @saved_study
pub live current = work_out(@study)
pub live trials = variants.trials(@current)
pub live fits = variants.fits_among(@trials)
pub live attempts = @notebook.attempts.map(it => it.variant())

// The id of the attempt that's the same as the current study.
pub live kept_as = @notebook.attempts.first_where(it => it.study == @study)?.id

pub live can_undo = @histories.get(@eruption)?.can_undo() else false
pub live can_redo = @histories.get(@eruption)?.can_redo() else false
pub live is_untouched = @notebook.study == @eruption.first_study()

pub fn variant(basis: Basis) -> Variant? {
  if basis is :attempt(_) { return @attempts.first_where(it => it.basis == basis) }
  @trials.first_where(it => it.basis == basis)
}

pub fn open(next: Eruption) { @opened.set(next.name) }

// Changes the study, as one step that can be undone.
pub fn change(make_change: fn(edit Study)) {
  var next = copy @notebook
  make_change(edit next.study)
  commit(next)
}

// Shows a change to the saved study without saving it, in place of any earlier preview.
pub fn preview(make_change: fn(edit Study)) {
  var next = copy @notebook.study
  make_change(edit next)
  @previewed = next
}

pub fn keep_preview() {
  if @previewed.take() is some(kept) { commit(Notebook { ..@notebook, study: kept }) }
}

pub fn drop_preview() { @previewed = none }

// An old version of a notebook that the other tab has changed would erase its work.
fn yield_to_other_tab() {
  @histories.retain((it, _) => @shelf.value.notebooks.get(it.name) == @saved_by_this_tab.get(it))
  drop_preview()

  // Her reply could discard work that she hasn't seen.
  if @question?.about != @notebook { withdraw_question() }
}

pub fn keep_attempt() {
  var next = copy @notebook
  next.keep(@study)
  commit(next)
}

// Returns whether she has gone there. If she needs to give a reply first, this asks her.
pub fn go_to(destination: Destination, reply: Reply?) -> Bool {
  first = @eruption.first_study()
  wanted = match destination {
    :start => first
    :attempt(id) => @notebook.attempts.first_where(it => it.id == id)?.study else return false
  }

  next = @notebook.moved_to(wanted, first, reply) else {
    @question = Question { destination, about: @notebook }
    return false
  }

  withdraw_question()
  commit(next)
  true
}

pub fn withdraw_question() { @question = none }

pub fn forget_attempt(id: Int) {
  commit(Notebook { ..@notebook, attempts: @notebook.attempts.filter(it => it.id != id) })
}

fn commit(next: Notebook) {
  if next == @notebook { return }
  before = copy @notebook
  @histories.get_or_insert(@eruption, History.new(max_steps: 200)).record(before)
  save(next)
}

pub fn undo() {
  var next = copy @notebook
  if edit @histories.get(@eruption) is some(history) and history.undo(edit next) { save(next) }
}

pub fn redo() {
  var next = copy @notebook
  if edit @histories.get(@eruption) is some(history) and history.redo(edit next) { save(next) }
}

fn save(next: Notebook) {
  @saved_by_this_tab[@eruption] = next
  name = @eruption.name
  @shelf.change(it => it.notebooks[name] = next)
}
