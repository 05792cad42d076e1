// The contradictions, each shown as the observations that need another look.
import icons { Icon }
import ../notebook
import ../selection
import ./observations { ObservationList }

live count = notebook.found.contradictions.size
live headline = "{@count.with_noun("contradiction needs", "contradictions need")} another look"

pub view Doubts() {
  if @count == 0 { return }

  <section class="stack doubts">
    <h2><Icon name={icons.triangle_alert}/>{@headline}</h2>
    for index, ids in notebook.found.contradictions key index {
      <article>
        <p>{diagnosis(ids)}</p>
        <ObservationList ids={ids} shows_standing={false}/>
      </article>
    }
    <p class="muted">
      "Correct the one that's wrong, or set it aside. Until then no date or order rests on any of them, though they still hold their boxes in place."
    </p>
  </section>
}

// Stands in for the list while a work is chosen.
pub view DoubtsReminder() {
  if @count == 0 { return }
  <button class="reminder small" on.click={selection.choose(none)}>
    <Icon name={icons.triangle_alert}/>{@headline}
  </button>
}

fn diagnosis(ids: [Int]) -> Str {
  links = ids.count(id => notebook.survey.observations[id].finding is :link(_))
  if links == 0 { return "These records have no year in common." }
  if links == ids.size {
    return "These links form a loop, which would make a work older than itself."
  }

  "These dates don't fit what was seen in the stonework."
}
