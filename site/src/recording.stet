// Enters observations, and tells the person when one doesn't simply go into use. Like any
// change, these fail if they're refused.
import widgets/toasts
import ./notebook
import ./rules/survey { Answer, Finding, Photograph, Survey }
import ./show_only

const contradicts = "Recorded, but it contradicts other evidence."

// With an `id`, it corrects that observation.
pub fn record(seen: Survey, finding: Finding, source: Str = "", id: Int? = none) {
  saved = await notebook.change(seen, survey => {
    corrected = id else return survey.observe(finding, source: source)
    survey.correct(corrected, finding, source)
    corrected
  })

  match notebook.found.standings[saved] {
    :implied => {
      place = if show_only.has_text { " in the whole diagram" } else { "" }
      toasts.show("Recorded. Other links already imply it, so it needs no line of its own{place}.")
    }
    :disputed => toasts.show(contradicts)
    :in_use | :set_aside => {}
  }
}

// With a `number`, it changes that photograph. It's all one step for Undo. Returns the number.
pub fn record_photograph(
  seen: Survey,
  number: Int?,
  photograph: Photograph,
  answers: Map<Int, Answer>,
) -> Int {
  saved = await notebook.change(seen, survey => {
    if number is some(changed) { survey.change_photograph(changed, photograph) }
    taken = number else survey.add_photograph(photograph)
    for work, answer in answers { survey.give_answer(work, answer, taken) }
    taken
  })

  ids = answers.keys().filter_map(work => notebook.survey.find_sighting(work, saved))
  if ids.any(id => notebook.found.standings[id] == :disputed) { toasts.show(contradicts) }
  saved
}
