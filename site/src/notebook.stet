// The survey that's open, which is saved in the browser, and what follows from it.
import storage
import extra/undo
import ./drawing/time_scale { scale_for }
import ./example { example_survey }
import ./rules/analysis { analyze }
import ./rules/survey { Survey }

var history = undo.History<Survey>.new(max_steps: 200)

// Undo would erase another tab's work, so a change from there ends the history.
live store =
  storage.slot("survey", example_survey(), area: :unsent, on.outside_change: @history.clear())

pub live survey = @store.value
pub live found = analyze(@survey)
pub live scale = scale_for(@survey.works.keys().map(work => @found.years(work)))
pub live is_unreadable = @store.is_unreadable
pub live can_undo = @history.can_undo()
pub live can_redo = @history.can_redo()

// Every change comes through here, so each is saved and can be undone.
pub fn change<R: Owned, E>(make_change: pure fn(edit Survey) -> R fails E) -> R fails E {
  @store.read_again()
  before = copy @survey
  answer = @store.change(make_change)
  if @survey != before { @history.record(before) }
  answer
}

pub fn step_back() {
  @store.read_again()
  var restored = copy @survey
  if @history.undo(edit restored) { @store.set(restored) }
}

pub fn step_forward() {
  @store.read_again()
  var restored = copy @survey
  if @history.redo(edit restored) { @store.set(restored) }
}
