// The work that's being looked at, and the one that it's being compared with.
import ./notebook

var chosen: Int? = none
var chosen_other: Int? = none

// Either work may have been removed since it was chosen.
pub live work = if_still_there(@chosen)
pub live other = if @work is none { none } else { if_still_there(@chosen_other) }

// The ids of the observations that order the two.
pub live reasons: List<Int> = if @work is some(work) and @other is some(other) {
  notebook.found.why_ordered(work, other)
} else {
  []
}

fn if_still_there(number: Int?) -> Int? {
  if notebook.survey.works.has(try number) { number } else { none }
}

pub fn choose(number: Int?) {
  @chosen = number
  @chosen_other = none
}

pub fn compare_with(number: Int) {
  if @work is none or @work == number { return choose(number) }
  @chosen_other = if @chosen_other == number { none } else { number }
  Window.scroll_into_view("verdict")
}
