// The work or photograph that's being looked at, and any work that a work is being compared with.
import ./notebook

var last_chosen: Int? = none
var chosen_other: Int? = none

// Any of them may have been removed since it was chosen.
pub live work = if_a_work(@last_chosen)
pub live photograph = if_a_photograph(@last_chosen)
pub live chosen = if @work is none { @photograph } else { @work }
pub live other = if @work is none { none } else { if_a_work(@chosen_other) }

// The ids of the observations that order the two.
pub live reasons: List<Int> = if @work is some(work) and @other is some(other) {
  notebook.found.why_ordered(work, other)
} else {
  []
}

fn if_a_work(number: Int?) -> Int? {
  if notebook.survey.works.has(try number) { number } else { none }
}

fn if_a_photograph(number: Int?) -> Int? {
  if notebook.survey.photographs.has(try number) { number } else { none }
}

pub fn choose(number: Int?) {
  @last_chosen = number
  @chosen_other = none
}

pub fn compare_with(number: Int) {
  if @work is none or @work == number { return choose(number) }
  @chosen_other = if @chosen_other == number { none } else { number }
  Window.scroll_into_view("verdict")
}
