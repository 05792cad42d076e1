// All that's known about one work or photograph.
import icons { Icon }
import ../commands { perform }
import ../forms/forms
import ../notebook
import ../rules/analysis { Place }
import ./comparison { Answers, Comparison }
import ./icon_button { IconButton }
import ./observations { ObservationList, Reasons }
import ./swatch { Swatch }

pub view Inspector(number: Int) {
  work = notebook.survey.works.get(number) else return

  <Summary
    number={number}
    noun="box"
    kind={work.material.label}
    note={work.note}
    form={:work(number)}
  >
    <Swatch material={work.material}/>{work.name}
  </Summary>
  <Evidence number={number} ids={mentions_of(number)}/>
  <Comparison work={number}/>
}

pub view PhotographInspector(number: Int) {
  photograph = notebook.survey.photographs.get(number) else return

  // Its dates would otherwise be lost below dozens of sightings.
  ids = mentions_of(number)
    .sorted_by(id => notebook.survey.observations[id].finding is :sighting(_))

  <Summary
    number={number}
    noun="photograph"
    kind="Photograph"
    note={photograph.note}
    form={:photograph(number)}
  >
    <Icon name={icons.camera}/>{photograph.name}
  </Summary>
  <Evidence number={number} ids={ids}/>
  <Answers photograph={number}/>
}

// The top of the panel, whose heading is `children`. `form` is the one that edits it.
view Summary(number: Int, noun: Str, kind: Str, note: Str, form: forms.Form, children: view()) {
  <section class="stack">
    <header>
      <h2>children()</h2>
      <IconButton icon={icons.pencil} tip="Edit this {noun}" on.click={forms.open(form)}/>
      <IconButton icon={icons.trash_2} tip="Remove this {noun}" on.click={perform(:remove)}/>
      <IconButton icon={icons.x} tip="Close" on.click={perform(:deselect)}/>
    </header>
    <p class="muted about">"{kind}. {note}"</p>
    <Years number={number}/>
  </section>
}

fn mentions_of(number: Int) -> List<Int> {
  notebook.survey.observations.filter((_, it) => it.finding.mentions(number)).keys()
}

view Evidence(number: Int, ids: [Int]) {
  <section class="stack">
    <header>
      <h3>"Evidence"</h3>
      if notebook.survey.works.has(number) {
        <button
          class="small"
          disabled={notebook.survey.works.size < 2}
          on.click={forms.open(:new_link(number))}
        >
          <Icon name={icons.spline}/>"Add a link"
        </button>
      }
      <button class="small" on.click={forms.open(:new_dating(number))}>
        <Icon name={icons.calendar}/>"Add a date"
      </button>
    </header>
    if ids.is_empty() {
      <p class="muted">"Nothing has been recorded about it yet."</p>
    }
    <ObservationList ids={ids}/>
  </section>
}

view Years(number: Int) {
  years = notebook.found.years(number)

  <div class="when">
    <p class="span">{years.label()}</p>
    if notebook.survey.works.has(number) {
      <p class="phase">{describe(notebook.found.places.get(number))}</p>
    }
    if years.from is some(year) {
      <Why question="Why not before {year}?" ids={notebook.found.why_no_earlier(number)}/>
    }
    if years.to is some(year) {
      <Why question="Why not after {year}?" ids={notebook.found.why_no_later(number)}/>
    }
  </div>
}

view Why(question: Str, ids: [Int]) {
  if ids.is_empty() { return }
  <details><summary>{question}</summary><Reasons ids={ids}/></details>
}

fn describe(found: Place?) -> Text {
  place = found else return "Not placed yet. Add a link or a date."
  if place.first == place.last { return "Phase {place.first}" }
  "Phase {place.first}, but it fits as well up to phase {place.last}"
}
