import ./facts { Fact }
import ./statements { Statement }
import ./survey { Contact, Survey, Work, dating, link }
import ./years { Span, Year }

pub fn in_year(work: Size, year: Year) -> Fact { :dated(work, Span { from: year, to: year }) }

// Each fact's id is its position.
pub fn numbered(facts: [Fact]) -> List<Statement> {
  List.filled_by(facts.size, id => Statement { id, fact: facts[id] })
}

pub fn ids(statements: [Statement]) -> List<Int> { statements.map(it => it.id).sorted() }

// Few works and few years, so that generated evidence often meets, ties and clashes.
pub type Number = Int where 1 <= it <= 8
pub type NearbyYear = Int where 1900 <= it <= 1905

pub type Entry =
  | link(Number, Contact, Number)
  | since(Number, NearbyYear)
  | until(Number, NearbyYear)

// Enters each as a person would, and passes over those that the survey refuses.
pub fn survey_of(entries: [Entry]) -> Survey {
  var survey = Survey("Generated")
  for number in 1..=8 { survey.add_work(Work { name: "Work {number}" }) }
  for entry in entries {
    finding = match entry {
      :link(subject, contact, object) => link(subject, contact, object)
      :since(work, year) => dating(work, Span { from: year })
      :until(work, year) => dating(work, Span { to: year })
    }

    _ = survey.observe(finding) catch _ { continue }
  }

  survey
}
