// Which form is open, and the frame that they share.
import widgets/dialog
import ../notebook
import ../recording
import ../refusals
import ../rules/edits { Outdated }
import ../rules/survey { Finding, NameRefusal, Refusal, Survey }
import ../rules/years { Span }
import ./dating_form { DatingForm }
import ./link_form { LinkForm }
import ./photograph_form { PhotographForm }
import ./sighting_form { SightingForm }
import ./survey_form { SurveyForm }
import ./work_form { WorkForm }

pub type Form =
  | survey
  | new_work
  | work(number: Int)
  | photograph(number: Int?)
  | new_link(subject: Int)
  | new_dating(subject: Int)
  | correction(id: Int, finding: Finding)

var current: Form? = none

// The survey as it was when the form was opened. Every form's fields start from this, since its
// Save is checked against it. A form reads `notebook.survey` only to keep up with other tabs.
pub var seen = Survey("")

pub fn open(form: Form) { (@current, @seen) = (form, notebook.survey) }

pub fn close() { @current = none }

pub view OpenForm() {
  form = @current else return

  match form {
    :survey => <SurveyForm/>
    :new_work => <WorkForm number={none}/>
    :work(number) => <WorkForm number={number}/>
    :photograph(number) => <PhotographForm number={number}/>
    :new_link(subject) => <LinkForm
      id={none}
      first_subject={subject}
      first_contact={:overlies}
      first_object={none}
    />
    :new_dating(subject) => <DatingForm id={none} subject={subject} first_years={Span {}}/>
    :correction(id, :link(link)) => <LinkForm
      id={id}
      first_subject={link.subject}
      first_contact={link.contact}
      first_object={link.object}
    />
    :correction(id, :dating(dating)) => <DatingForm
      id={id}
      subject={dating.subject}
      first_years={dating.years}
    />
    :correction(id, :sighting(sighting)) => <SightingForm id={id} first={sighting}/>
  }
}

// `fields` has all that the form's fields hold, so that Escape can tell whether they've changed. A
// stray click outside doesn't close it, since that would lose what was typed.
pub view Frame<T: Copy + Equal + Owned>(
  title: Str,
  fields: T,
  problem: Str,
  on.save,
  children: view(),
) {
  var first_fields = copy fields
  var is_saving = false
  var is_asking = false

  fn escape() {
    if @is_saving { return }
    if fields == @first_fields { close() } else { @is_asking = true }
  }

  // A Save may have to wait for another tab. The form stays meanwhile, in case it's refused.
  fn save() {
    @is_saving = true
    await on.save()
    @is_saving = false
  }

  <Layer title={title} on.escape={escape()}>
    <form on.submit={await save()}>
      <h2>{title}</h2>
      children()
      if not problem.is_empty() { <p class="alert danger" role="alert">{problem}</p> }
      <footer>
        <button type="button" on.click={close()}>"Cancel"</button>
        <button class="primary">"Save"</button>
      </footer>
    </form>
  </Layer>
  if @is_asking {
    <Layer title="Discard your changes?" on.escape={@is_asking = false}>
      <h2>"Discard your changes?"</h2>
      <footer>
        <button autofocus on.click={@is_asking = false}>"Keep editing"</button>
        <button class="danger" on.click={close()}>"Discard"</button>
      </footer>
    </Layer>
  }
}

// It takes the key itself. Left to the browser, a few presses running close every dialog at once.
view Layer(title: Str, on.escape, children: view()) {
  <dialog.AlertDialog
    aria-label={title}
    on.close={on.escape()}
    on.keydown.escape={
      event.prevent_default()
      if not event.repeat { on.escape() }
    }
  >
    children()
  </dialog.AlertDialog>
}

// Closes the form once it's stored, or else returns the reason that it wasn't.
pub fn submit(store: fn() fails NameRefusal | Refusal | Outdated) -> Text {
  is_of_photograph = @current is some(:photograph(_))
  if await refusals.attempt(store, is_of_photograph: is_of_photograph) is some(reason) {
    return reason
  }

  close()
  ""
}

// What an observation's fields add up to so far.
pub type Entry = ready(Finding) | mistake(Text)

pub view ObservationFrame<T: Copy + Equal + Owned>(
  noun: Str,
  id: Int?,
  fields: T,
  entry: Entry,
  hint: Str,
  children: view(),
) {
  var source = source_of(id)
  var problem = ""

  fn save() {
    @problem = match entry {
      :ready(finding) =>
        await submit(() => await recording.record(@seen, finding, source: @source.trim(), id: id))
      :mistake(mistake) => mistake
    }
  }

  <Frame
    title={if id is none { "Add a {noun}" } else { "Correct this {noun}" }}
    fields={(copy fields, copy @source)}
    problem={@problem}
    on.save={await save()}
  >
    children()
    <label>"Source" <input value={edit @source} placeholder={hint} autocomplete="off"/></label>
  </Frame>
}

fn source_of(id: Int?) -> Text { @seen.observations.get(id else return "")?.source else "" }
