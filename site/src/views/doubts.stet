// The contradictions, each shown as the observations that need another look.
import icons { Icon }
import ../notebook
import ../selection
import ./observations { ObservationList }

live count = notebook.found.contradictions.size
live headline = "{@count.with_noun("contradiction needs", "contradictions need")} another look"

pub view Doubts() {
  if @count == 0 { return }

  <section class="stack doubts">
    <h2><Icon name={icons.triangle_alert}/>{@headline}</h2>
    if @count >= 2 { <Suspects ids={notebook.found.suspects}/> }
    for index, ids in notebook.found.contradictions key index {
      <article>
        <p>{diagnosis(ids)}</p>
        <ObservationList ids={ids} shows_standing={false}/>
      </article>
    }
    <p class="muted">
      "Correct the one that's wrong, or set it aside. Until then no date or order rests on any of them, though they still hold their boxes in place."
    </p>
  </section>
}

// One slip can make dozens of contradictions.
view Suspects(ids: [Int]) {
  <div class="suspects">
    <p>
      match ids.size {
        0 => "No one observation would settle them all, so more than one must be wrong."
        1 => "Setting this one aside would leave no contradiction."
        else => "Setting aside any one of these would leave no contradiction."
      }
    </p>
    <ObservationList ids={ids} shows_standing={false}/>
  </div>
}

// Stands in for the list while a work or a photograph is chosen.
pub view DoubtsReminder() {
  if @count == 0 { return }
  <button class="reminder small" on.click={selection.choose(none)}>
    <Icon name={icons.triangle_alert}/>{@headline}
  </button>
}

fn diagnosis(ids: [Int]) -> Str {
  findings = ids.map(id => notebook.survey.observations[id].finding)
  (links, dates) = (findings.count(it => it is :link(_)), findings.count(it => it is :dating(_)))
  if dates == ids.size { return "These records have no year in common." }
  if links == ids.size {
    return "These links form a loop, which would make a work older than itself."
  }

  if dates == 0 {
    return "These observations form a loop, which would make a work older than itself."
  }

  "These dates don't fit what was seen in the stonework."
}
