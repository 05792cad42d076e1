// What the toolbar and the keyboard can do.
import widgets/shortcuts { Command }
import widgets/toasts
import ./forms/forms
import ./notebook
import ./selection
import ./views/linking

pub type Action = add_work | add_photograph | remove | deselect | undo | redo

pub const all = [
  Command { id: Action.add_work, label: "Add a box", keys: "n" },
  Command { id: Action.remove, label: "Remove the chosen box or photograph", keys: "delete" },
  Command { id: Action.deselect, label: "Choose nothing", keys: "escape" },
  Command { id: Action.undo, label: "Undo", keys: "mod+z" },
  Command { id: Action.redo, label: "Redo", keys: "mod+shift+z" },
]

pub fn perform(chosen: Action) {
  // Any of these may move the boxes, so a link that's half drawn is dropped.
  linking.cancel()

  match chosen {
    :add_work => forms.open(:new_work)
    :add_photograph => forms.open(:photograph(none))
    :remove => remove_chosen()
    :deselect => selection.choose(none)
    :undo => notebook.step(:back)
    :redo => notebook.step(:forward)
  }
}

action remove_chosen() {
  overlap if running

  number = selection.chosen else return
  count = notebook.survey.observations.count((_, it) => it.finding.mentions(number))
  removed = "{notebook.survey.name_of(number)} and {count.with_noun("observation", "observations")}"
  if await notebook.change_shown(survey => survey.remove(number)) {
    toasts.show("Removed {removed}. You can undo that.")
  }
}
