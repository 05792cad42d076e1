// Applies the rules to a survey. The rules know a work by its position, and the rest of the page
// knows it by its number, so this is the one place that translates between the two.
import ./chronology { Chronology, deduce }
import ./contradictions { sift }
import ./facts { Fact }
import ./implied { essential_links }
import ./ordering { Order, compare }
import ./phases { last_free_phase, phases_of }
import ./statements { Statement, find_clash, in_reading_order }
import ./survey { Finding, Survey }
import ./years { Span, Year }

// What has become of an observation.
pub table Standing | label: Str {
  in_use           | "In use"
  implied          | "Implied by others"
  disputed         | "Needs another look"
  set_aside        | "Set aside"
}

// A work is drawn in the phase `first`, and would fit as well in any up to `last`. They count
// from 1.
pub data Place { first: Int, last: Int }

pub type Analysis {
  positions: Map<Int, Size>,
  known: Chronology,
  trusted: List<Statement>,
  // Each has the ids of some observations that can't all be true.
  pub readonly contradictions: List<List<Int>>,
  pub readonly standings: Map<Int, Standing>,
  // A work that no observation mentions has no place.
  pub readonly places: Map<Int, Place>,
}

pub fn analyze(survey: Survey) -> Analysis {
  var positions = Map<Int, Size>()
  for position, number in survey.works.keys() { positions[number] = position }

  evidence = evidence_of(survey, positions)
  sifted = sift(Chronology(positions.size), evidence)
  known = deduce(positions.size, sifted.trusted.map(it => it.fact))
    else panic("what's trusted is consistent")

  Analysis {
    contradictions: sifted.contradictions.map(clash => in_reading_order(clash)),
    standings: standings_of(survey, known, sifted.trusted),
    places: places_of(survey, arrangement(known, evidence)),
    trusted: sifted.trusted,
    positions,
    known,
  }
}

fn evidence_of(survey: Survey, positions: Map<Int, Size>) -> List<Statement> {
  var evidence = List<Statement>()
  for id, observation in survey.observations {
    if observation.is_set_aside { continue }
    evidence.push(Statement { id, fact: fact_of(observation.finding, positions) })
  }

  evidence
}

// Whatever is overlain or cut must have been there first.
fn fact_of(finding: Finding, positions: Map<Int, Size>) -> Fact {
  match finding {
    :link(link) => match link.contact {
      :overlies | :cuts => :earlier(positions[link.object], positions[link.subject])
      :built_with => :together(positions[link.subject], positions[link.object])
    }
    :dating(dating) => :dated(positions[dating.work], dating.years)
  }
}

fn standings_of(survey: Survey, known: Chronology, trusted: [Statement]) -> Map<Int, Standing> {
  var standings = Map<Int, Standing>()
  for id, observation in survey.observations {
    standings[id] = if observation.is_set_aside { :set_aside } else { :disputed }
  }

  links = trusted.filter(it => it.fact is not :dated(_, _))
  for statement in trusted { standings[statement.id] = :in_use }
  for link in links { standings[link.id] = :implied }
  for link in essential_links(known, links) { standings[link.id] = :in_use }

  standings
}

// What's known, with as much of the disputed evidence as fits, in the order that it was entered.
// Only the phases use this, so that a mistaken link doesn't make the diagram collapse.
fn arrangement(known: Chronology, evidence: [Statement]) -> Chronology {
  var arranged = known
  for statement in evidence {
    if arranged.admits(statement.fact) { arranged = arranged.given(statement.fact) }
  }

  arranged
}

fn places_of(survey: Survey, arranged: Chronology) -> Map<Int, Place> {
  phases = phases_of(arranged)
  var places = Map<Int, Place>()
  for position, number in survey.works.keys() {
    if survey.observations.any((_, it) => it.finding.mentions(number) and not it.is_set_aside) {
      last = last_free_phase(arranged, phases, position)
      places[number] = Place { first: phases[position] + 1, last: last + 1 }
    }
  }

  places
}

pub fn Analysis.years(self, work: Int) -> Span { @known.spans[@positions[work]] }

// Where `work` stands relative to `other`.
pub fn Analysis.order(self, work: Int, other: Int) -> Order {
  compare(@known, @positions[work], @positions[other])
}

// The ids of some observations that are enough to put the two works in their order.
pub fn Analysis.why_ordered(self, work: Int, other: Int) -> List<Int> {
  (a, b) = (@positions[work], @positions[other])
  @evidence_against(if @order(work, other) == :earlier { :earlier(b, a) } else { :earlier(a, b) })
}

// The same for the first of a work's years.
pub fn Analysis.why_no_earlier(self, work: Int) -> List<Int> {
  year_before = Year.of((@years(work).from else return []) - 1) else return []
  @evidence_against(:dated(@positions[work], Span { to: year_before }))
}

pub fn Analysis.why_no_later(self, work: Int) -> List<Int> {
  year_after = Year.of((@years(work).to else return []) + 1) else return []
  @evidence_against(:dated(@positions[work], Span { from: year_after }))
}

// The reason for a conclusion is whatever would clash with its opposite.
fn Analysis.evidence_against(self, opposite: Fact) -> List<Int> {
  supposed = deduce(@known.size(), [opposite]) else return []
  in_reading_order(find_clash(supposed, @trusted) else [])
}

pub fn Analysis.phase_count(self) -> Int { @places.values().map(it => it.first).max() else 0 }

// With no phase, returns the works that have no place yet.
pub fn Analysis.works_in(self, phase: Int?) -> List<Int> {
  @positions.keys().filter(work => @places.get(work)?.first == phase)
}

// The narrowest span that has all the possible years of all of a phase's works.
pub fn Analysis.phase_years(self, phase: Int) -> Span {
  spans = @works_in(phase).map(work => @years(work))
  Span {
    from: if spans.any(it => it.from is none) {
      none
    } else {
      spans.filter_map(it => it.from).min()
    },
    to: if spans.any(it => it.to is none) { none } else { spans.filter_map(it => it.to).max() },
  }
}

pub fn Analysis.count(self, standing: Standing) -> Size {
  @standings.count((_, it) => it == standing)
}
