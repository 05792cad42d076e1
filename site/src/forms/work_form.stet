import unicode
import ../notebook
import ../rules/survey { Material, Work }
import ../selection
import ../show_only
import ./forms { Frame, submit }

// With no number, it adds a work.
pub view WorkForm(number: Int?) {
  var draft = first_draft(number)
  var problem = ""

  fn save() {
    work = Work { ..@draft, name: unicode.trim(@draft.name), note: unicode.trim(@draft.note) }
    @problem = await submit(() => await store(work, number))
  }

  <Frame
    title={if number is none { "Add a box" } else { "Edit this box" }}
    fields={@draft}
    problem={@problem}
    on.save={await save()}
  >
    <label>
      "Name"
      <input
        value={edit @draft.name}
        placeholder="Rubble patch, pier 4"
        autocomplete="off"
        autofocus
      />
    </label>
    <label>
      "Kind"
      <select value={edit @draft.material}>
        for material in Material.all { <option value={material.name}>{material.label}</option> }
      </select>
    </label>
    <label>
      "Notes"
      <textarea
        value={edit @draft.note}
        placeholder="Where it is, and what it looks like"
      ></textarea>
    </label>
  </Frame>
}

fn first_draft(number: Int?) -> Work {
  if number is some(known) and forms.seen.works.get(known) is some(work) { return work }
  Work { name: "" }
}

fn store(work: Work, number: Int?) {
  if number is some(changed) {
    await notebook.change(forms.seen, survey => survey.change_work(changed, work))
    if forms.seen.works.get(changed)?.name == work.name { return }
  } else {
    selection.choose(await notebook.change(forms.seen, survey => survey.add_work(work)))
  }

  show_only.clear_if_it_hides(work.name)
}
