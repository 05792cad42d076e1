// The survey that's open, which is saved in the browser, and what follows from it.
import storage
import extra/undo
import widgets/toasts
import ./drawing/time_scale { scale_for }
import ./example { example_survey }
import ./refusals { outdated }
import ./rules/analysis { analyze }
import ./rules/edits { Outdated, change_as_seen }
import ./rules/survey { Gone, Survey }
import ./turns { in_turn }

var history = undo.History<Survey>.new(max_steps: 200)
var outside_changes = 0

live store =
  storage.slot("survey", example_survey(), area: :unsent, on.outside_change: end_history())

// Undo would erase another tab's work, so a change from there ends the history.
fn end_history() {
  @history.clear()
  @outside_changes += 1
}

pub live survey = @store.value
pub live found = analyze(@survey)
pub live scale = scale_for(@survey.numbers().map(number => @found.years(number)))
pub live is_unreadable = @store.is_unreadable
pub live can_undo = @history.can_undo()
pub live can_redo = @history.can_redo()

// Every change but Undo and Redo, which `step` makes, comes through here to be checked, saved and
// added to the history. `seen` is the survey as it was when the person began on the change. If it
// `continues` the last, Undo takes back both.
pub fn change<R: Owned, E>(
  seen: Survey,
  make_change: pure fn(edit Survey) -> R fails E,
  continues: Bool = false,
) -> R fails E | Outdated {
  await in_turn(() => {
    @store.read_again()
    before = copy @survey
    answer = @store.change(newest => change_as_seen(edit newest, seen, make_change))
    if @survey != before and not continues { @history.record(before) }
    answer
  })
}

// Returns false, and says so, if it's refused. Only another tab can be the cause of that, since a
// button is drawn just for what's in the survey.
fn try_change(
  seen: Survey,
  make_change: pure fn(edit Survey) fails Gone,
  continues: Bool = false,
) -> ignorable Bool {
  await change(seen, make_change, continues: continues) catch _ {
    toasts.show(outdated, kind: :error)
    return false
  }

  true
}

// For a button, which is always about the survey that's showing.
pub fn change_shown(
  make_change: pure fn(edit Survey) fails Gone,
  continues: Bool = false,
) -> ignorable Bool {
  await try_change(copy @survey, make_change, continues: continues)
}

pub fn put_in_place(seen: Survey, next: Survey) -> Bool {
  // A survey that's too large to work out has to crash the tab before it's saved. Afterward, it
  // would do so at every visit.
  _ = analyze(next)
  await try_change(seen, survey => survey = copy next)
}

// A save that couldn't be read. The slot moves it to a second key when it next saves.
pub fn unreadable_text() -> Text? {
  Storage.get(:unsent, if @is_unreadable { "survey" } else { "survey.unread" })
}

pub type Direction = back | forward

// It puts back a whole survey, so it's refused if another tab has saved anything meanwhile.
pub action step(direction: Direction) {
  overlap if running

  heard = @outside_changes
  await in_turn(() => {
    @store.read_again()
    if @outside_changes != heard { return toasts.show(outdated, kind: :error) }
    var restored = copy @survey
    has_moved = match direction {
      :back => @history.undo(edit restored)
      :forward => @history.redo(edit restored)
    }

    if has_moved { @store.set(restored) }
  })
}
