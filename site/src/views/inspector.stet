// All that's known about one work or photograph.
import icons { Icon }
import ../commands { perform }
import ../forms/forms
import ../notebook
import ../rules/analysis { Place }
import ./comparison { Answers, Comparison }
import ./icon_button { IconButton }
import ./observations { ObservationList, Reasons }
import ./swatch { Swatch }

pub view Inspector(number: Int) {
  work = notebook.survey.works.get(number) else return

  <section class="stack">
    <header>
      <h2><Swatch material={work.material}/>{work.name}</h2>
      <IconButton icon={icons.pencil} tip="Edit this box" on.click={forms.open(:work(number))}/>
      <IconButton icon={icons.trash_2} tip="Remove this box" on.click={perform(:remove)}/>
      <IconButton icon={icons.x} tip="Close" on.click={perform(:deselect)}/>
    </header>
    <p class="muted about">"{work.material.label}. {work.note}"</p>
    <Years number={number}/>
  </section>
  <Evidence number={number} ids={mentions_of(number)}/>
  <Comparison work={number}/>
}

pub view PhotographInspector(number: Int) {
  photograph = notebook.survey.photographs.get(number) else return

  // Its dates would otherwise be lost below dozens of sightings.
  ids = mentions_of(number)
    .sorted_by(id => notebook.survey.observations[id].finding is :sighting(_))

  <section class="stack">
    <header>
      <h2><Icon name={icons.camera}/>{photograph.name}</h2>
      <IconButton
        icon={icons.pencil}
        tip="Edit this photograph"
        on.click={forms.open(:photograph(number))}
      />
      <IconButton icon={icons.trash_2} tip="Remove this photograph" on.click={perform(:remove)}/>
      <IconButton icon={icons.x} tip="Close" on.click={perform(:deselect)}/>
    </header>
    <p class="muted about">"Photograph. {photograph.note}"</p>
    <Years number={number}/>
  </section>
  <Evidence number={number} ids={ids}/>
  <Answers photograph={number}/>
}

fn mentions_of(number: Int) -> List<Int> {
  notebook.survey.observations.filter((_, it) => it.finding.mentions(number)).keys()
}

view Evidence(number: Int, ids: [Int]) {
  <section class="stack">
    <header>
      <h3>"Evidence"</h3>
      if notebook.survey.works.has(number) {
        <button
          class="small"
          disabled={notebook.survey.works.size < 2}
          on.click={forms.open(:new_link(number))}
        >
          <Icon name={icons.spline}/>"Add a link"
        </button>
      }
      <button class="small" on.click={forms.open(:new_dating(number))}>
        <Icon name={icons.calendar}/>"Add a date"
      </button>
    </header>
    if ids.is_empty() {
      <p class="muted">"Nothing has been recorded about it yet."</p>
    }
    <ObservationList ids={ids}/>
  </section>
}

view Years(number: Int) {
  years = notebook.found.years(number)

  <div class="when">
    <p class="span">{years.label()}</p>
    if notebook.survey.works.has(number) {
      <p class="phase">{describe(notebook.found.places.get(number))}</p>
    }
    if years.from is some(year) {
      <Why question="Why not before {year}?" ids={notebook.found.why_no_earlier(number)}/>
    }
    if years.to is some(year) {
      <Why question="Why not after {year}?" ids={notebook.found.why_no_later(number)}/>
    }
  </div>
}

view Why(question: Str, ids: [Int]) {
  if ids.is_empty() { return }
  <details><summary>{question}</summary><Reasons ids={ids}/></details>
}

fn describe(found: Place?) -> Text {
  place = found else return "Not placed yet. Add a link or a date."
  if place.first == place.last { return "Phase {place.first}" }
  "Phase {place.first}, but it fits as well up to phase {place.last}"
}
