import ./facts { Fact }
import ./statements { Statement }
import ./survey { Contact, Survey, dating, link, read_file, sighting }
import ./years { Span, Year }

pub fn in_year(work: Size, year: Year) -> Fact { :dated(work, Span { from: year, to: year }) }

// Each fact's id is its position.
pub fn numbered(facts: [Fact]) -> List<Statement> {
  List.filled_by(facts.size, id => Statement { id, fact: facts[id] })
}

pub fn ids(statements: [Statement]) -> List<Int> { statements.map(it => it.id).sorted() }

// Few works and few years, so that generated evidence often meets, ties and clashes.
// The first eight are works, and the last two are photographs.
pub type Number = Int where 1 <= it <= 10
pub type WorkNumber = Int where 1 <= it <= 8
pub type PhotographNumber = Int where 9 <= it <= 10
pub type NearbyYear = Int where 1900 <= it <= 1905

pub type Entry =
  | link(WorkNumber, Contact, WorkNumber)
  | sighting(WorkNumber, Bool, PhotographNumber)
  | since(Number, NearbyYear)
  | until(Number, NearbyYear)
  | between(Number, NearbyYear, NearbyYear)
  | set_aside(Number)
  | remove(Number)

// Removals leave gaps, and a file can number its works in any order. Several of these are also
// positions, but never their own, so that a mix-up gives a wrong answer and not just a panic.
pub const work_numbers = [3, 0, 4, 1, 2, -7, 9223372036854775807, 40]

pub const photograph_numbers = [7, -1]

pub fn nth_number(nth: Number) -> Int {
  if nth <= 8 { work_numbers[nth - 1] } else { photograph_numbers[nth - 9] }
}

fn blank_survey() -> Survey {
  works = work_numbers.map(number => "[{number},\{\"name\":\"Work {number}\"}]").join(",")
  photographs =
    photograph_numbers.map(number => "[{number},\{\"name\":\"View {number}\"}]").join(",")
  start = `{"title":"Generated","last_work":9223372036854775807,"last_observation":2,`
  read_file(
    start + `"observations":[],"works":[` + works + `],"photographs":[` + photographs + "]}"
  ) else panic("it's a sound file")
}

// Enters each as a person would, and passes over those that the survey refuses.
pub fn survey_of(entries: [Entry]) -> Survey {
  var survey = blank_survey()
  for entry in entries {
    enter(edit survey, entry) catch _ { continue }
  }

  survey
}

fn enter(edit survey: Survey, entry: Entry) {
  ids = survey.observations.keys()
  match entry {
    :link(subject, contact, object) =>
      survey.observe(link(nth_number(subject), contact, nth_number(object)))
    :sighting(work, is_there, photograph) =>
      survey.observe(sighting(nth_number(work), is_there, nth_number(photograph)))
    :since(work, year) => survey.observe(dating(nth_number(work), Span { from: year }))
    :until(work, year) => survey.observe(dating(nth_number(work), Span { to: year }))
    :between(work, a, b) =>
      survey.observe(dating(nth_number(work), Span { from: min(a, b), to: max(a, b) }))
    :set_aside(nth) => survey.set_aside(ids.get(nth - 1) else return, true)
    :remove(nth) => survey.remove_observation(ids.get(nth - 1) else return)
  }
}

// When each work was really done and each photograph taken, as a year and a season.
pub type Truth = [(NearbyYear, Bool); 10]

// Evidence drawn at random soon contradicts itself, and is then held back. This turns each entry
// into one that's true, so that long chains survive.
pub fn made_true(entry: Entry, truth: Truth) -> Entry {
  match entry {
    :link(a, _, b) if truth[a - 1] == truth[b - 1] => :link(a, :built_with, b)
    :link(a, contact, b) => {
      cover = if contact == :built_with { Contact.overlies } else { contact }
      if truth[a - 1] > truth[b - 1] { :link(a, cover, b) } else { :link(b, cover, a) }
    }
    // A work of the photograph's own season goes before it.
    :sighting(work, _, photograph) =>
      :sighting(work, truth[work - 1] <= truth[photograph - 1], photograph)
    :since(work, year) => :since(work, min(year, truth[work - 1].0))
    :until(work, year) => :until(work, max(year, truth[work - 1].0))
    :between(work, a, b) => :between(work, min(a, truth[work - 1].0), max(b, truth[work - 1].0))
    :set_aside(_) | :remove(_) => entry
  }
}
