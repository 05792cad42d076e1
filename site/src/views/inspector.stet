// All that's known about one work.
import icons { Icon }
import ../notebook
import ../rules/analysis { Place }
import ../selection
import ./comparison { Comparison }
import ./observations { Reasons }
import ./swatch { Swatch }

pub view Inspector(number: Int) {
  work = notebook.survey.works.get(number) else return

  <section class="stack">
    <header>
      <h2><Swatch material={work.material}/>{work.name}</h2>
      <button
        class="ghost icon"
        aria-label="Close"
        data-tip="Close"
        on.click={selection.choose(none)}
      >
        <Icon name={icons.x}/>
      </button>
    </header>
    <p class="muted about">"{work.material.label}. {work.note}"</p>
    <Years number={number}/>
  </section>
  <Comparison work={number}/>
}

view Years(number: Int) {
  years = notebook.found.years(number)

  <div class="when">
    <p class="span">{years.label()}</p>
    <p class="phase">{describe(notebook.found.places.get(number))}</p>
    if years.from is some(year) {
      <Why question="Why not before {year}?" ids={notebook.found.why_no_earlier(number)}/>
    }
    if years.to is some(year) {
      <Why question="Why not after {year}?" ids={notebook.found.why_no_later(number)}/>
    }
  </div>
}

view Why(question: Str, ids: [Int]) {
  if ids.is_empty() { return }
  <details><summary>{question}</summary><Reasons ids={ids}/></details>
}

fn describe(found: Place?) -> Text {
  place = found else return "Not placed yet. Add a link or a date."
  if place.first == place.last { return "Phase {place.first}" }
  "Phase {place.first}, but it fits as well up to phase {place.last}"
}
