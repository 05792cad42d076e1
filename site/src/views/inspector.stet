// All that's known about one work.
import icons
import ../commands { perform }
import ../forms/forms
import ../notebook
import ../rules/analysis { Place }
import ./comparison { Comparison }
import ./icon_button { IconButton }
import ./observations { Reasons }
import ./swatch { Swatch }

pub view Inspector(number: Int) {
  work = notebook.survey.works.get(number) else return

  <section class="stack">
    <header>
      <h2><Swatch material={work.material}/>{work.name}</h2>
      <IconButton icon={icons.pencil} tip="Edit this box" on.click={forms.open(:work(number))}/>
      <IconButton icon={icons.trash_2} tip="Remove this box" on.click={perform(:remove_work)}/>
      <IconButton icon={icons.x} tip="Close" on.click={perform(:deselect)}/>
    </header>
    <p class="muted about">"{work.material.label}. {work.note}"</p>
    <Years number={number}/>
  </section>
  <Comparison work={number}/>
}

view Years(number: Int) {
  years = notebook.found.years(number)

  <div class="when">
    <p class="span">{years.label()}</p>
    <p class="phase">{describe(notebook.found.places.get(number))}</p>
    if years.from is some(year) {
      <Why question="Why not before {year}?" ids={notebook.found.why_no_earlier(number)}/>
    }
    if years.to is some(year) {
      <Why question="Why not after {year}?" ids={notebook.found.why_no_later(number)}/>
    }
  </div>
}

view Why(question: Str, ids: [Int]) {
  if ids.is_empty() { return }
  <details><summary>{question}</summary><Reasons ids={ids}/></details>
}

fn describe(found: Place?) -> Text {
  place = found else return "Not placed yet. Add a link or a date."
  if place.first == place.last { return "Phase {place.first}" }
  "Phase {place.first}, but it fits as well up to phase {place.last}"
}
