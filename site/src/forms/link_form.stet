import icons { Icon }
import text_search
import unicode
import widgets/combobox { Combobox }
import ../notebook
import ../rules/survey { Contact, link }
import ./forms { ObservationFrame }

// `id` is that of the observation that's being corrected, if any. The rest are first values.
pub view LinkForm(id: Int?, first_subject: Int, first_contact: Contact, first_object: Int?) {
  var subject = name_of(first_subject)
  var contact = first_contact
  var object = name_of(first_object)

  <ObservationFrame
    noun="link"
    id={id}
    fields={(@subject, @contact, @object)}
    entry={entry_for(@subject, @contact, @object)}
    hint="Who saw it, and how"
  >
    <WorkField label="This box" name={edit @subject}/>
    <div class="row">
      <select aria-label="Relation" value={edit @contact}>
        for choice in Contact.all { <option value={choice.name}>{choice.verb}</option> }
      </select>
      <button
        type="button"
        class="ghost"
        on.click={(@subject, @object) = (copy @object, copy @subject)}
      >
        <Icon name={icons.arrow_up_down}/>"Swap them"
      </button>
    </div>
    <WorkField label="That box" name={edit @object} has_focus={first_object is none}/>
  </ObservationFrame>
}

// It offers the newest survey's boxes, so that one that another tab has just added can be picked.
view WorkField(label: Str, edit name: Text, has_focus: Bool = false) {
  live names = notebook.survey.works.values().map(work => work.name)
  live matches = @names.filter(it => text_search.contains(it, unicode.trim(@name)))

  // Enter picks the first, so the name that Save would take goes there.
  live typed_key = unicode.name_key(@name)

  <Combobox
    aria-label={label}
    placeholder="Type or pick a box"
    autofocus={has_focus}
    mode={:auto_highlight}
    text={@name}
    options={@matches.sorted_by(it => unicode.name_key(it) != @typed_key)}
    on.input={@name = value}
    on.pick={@name = value}
  >
    view row(option) { {option} }
  </Combobox>
}

// The names are looked up in the survey that they were offered from.
fn entry_for(subject_name: Str, contact: Contact, object_name: Str) -> forms.Entry {
  (some(subject), some(object)) = (
    notebook.survey.find(subject_name),
    notebook.survey.find(object_name),
  ) else return :mistake("Pick both boxes from their lists.")

  if subject == object {
    :mistake("Pick two different boxes.")
  } else {
    :ready(link(subject, contact, object))
  }
}

fn name_of(number: Int?) -> Text { forms.seen.works.get(number else return "")?.name else "" }
