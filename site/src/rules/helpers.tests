import ./facts { Fact }
import ./statements { Statement }
import ./survey { Contact, Survey, dating, link, read_file }
import ./years { Span, Year }

pub fn in_year(work: Size, year: Year) -> Fact { :dated(work, Span { from: year, to: year }) }

// Each fact's id is its position.
pub fn numbered(facts: [Fact]) -> List<Statement> {
  List.filled_by(facts.size, id => Statement { id, fact: facts[id] })
}

pub fn ids(statements: [Statement]) -> List<Int> { statements.map(it => it.id).sorted() }

// Few works and few years, so that generated evidence often meets, ties and clashes.
pub type Number = Int where 1 <= it <= 8
pub type NearbyYear = Int where 1900 <= it <= 1905

pub type Entry =
  | link(Number, Contact, Number)
  | since(Number, NearbyYear)
  | until(Number, NearbyYear)
  | between(Number, NearbyYear, NearbyYear)
  | set_aside(Number)
  | remove(Number)

// Removals leave gaps, and a file can number its works in any order. Several of these are also
// positions, but never their own, so that a mix-up gives a wrong answer and not just a panic.
pub const work_numbers = [3, 0, 4, 1, 2, -7, 9223372036854775807, 40]

pub fn nth_work(nth: Number) -> Int { work_numbers[nth - 1] }

fn blank_survey() -> Survey {
  works = work_numbers.map(number => "[{number},\{\"name\":\"Work {number}\"}]").join(",")
  start = `{"title":"Generated","last_work":9223372036854775807,"last_observation":2,`
  read_file(start + `"observations":[],"works":[` + works + "]}") else panic("it's a sound file")
}

// Enters each as a person would, and passes over those that the survey refuses.
pub fn survey_of(entries: [Entry]) -> Survey {
  var survey = blank_survey()
  for entry in entries {
    enter(edit survey, entry) catch _ { continue }
  }

  survey
}

fn enter(edit survey: Survey, entry: Entry) {
  ids = survey.observations.keys()
  match entry {
    :link(subject, contact, object) =>
      survey.observe(link(nth_work(subject), contact, nth_work(object)))
    :since(work, year) => survey.observe(dating(nth_work(work), Span { from: year }))
    :until(work, year) => survey.observe(dating(nth_work(work), Span { to: year }))
    :between(work, a, b) =>
      survey.observe(dating(nth_work(work), Span { from: min(a, b), to: max(a, b) }))
    :set_aside(nth) => survey.set_aside(ids.get(nth - 1) else return, true)
    :remove(nth) => survey.remove_observation(ids.get(nth - 1) else return)
  }
}

// When each work was really done, as a year and a season.
pub type Truth = [(NearbyYear, Bool); 8]

// Evidence drawn at random soon contradicts itself, and is then held back. This turns each entry
// into one that's true, so that long chains survive.
pub fn made_true(entry: Entry, truth: Truth) -> Entry {
  match entry {
    :link(a, _, b) if truth[a - 1] == truth[b - 1] => :link(a, :built_with, b)
    :link(a, contact, b) => {
      cover = if contact == :built_with { Contact.overlies } else { contact }
      if truth[a - 1] > truth[b - 1] { :link(a, cover, b) } else { :link(b, cover, a) }
    }
    :since(work, year) => :since(work, min(year, truth[work - 1].0))
    :until(work, year) => :until(work, max(year, truth[work - 1].0))
    :between(work, a, b) => :between(work, min(a, truth[work - 1].0), max(b, truth[work - 1].0))
    :set_aside(_) | :remove(_) => entry
  }
}
