// Applies the rules to a survey. The rules know a work by its position, and the rest of the page
// knows it by its number, so this is the one place that translates between the two. Photographs
// have positions too, which come after all of the works'.
import ./chronology { Chronology, admits_just_the_possible, deduce, spans_are_exact }
import ./contradictions { Sifted, can_hold_apart_from, can_join, leaves_open, lone_suspects, sift }
import ./facts { Fact, History, Time }
import ./implied { essential_links, is_needed, ranks_all }
import ./ordering { Order, compare, orders_are_exact }
import ./pasts {
  Past, bears_out, bears_out_all, bears_out_each, came_before, came_in, came_together, covers,
  has_evidence, is_contradiction, is_sound, is_sound_without,
}
import ./phases { has_room, last_free_phase, phases_of, rests_on_another }
import ./statements {
  Statement, all_true, can_hold, can_hold_without, find_clash, in_reading_order, is_minimal_clash,
}
import ./survey { Answer, Finding, Survey }
import ./years { Span, span_around }

part promises
part proofs/analysis
part proofs/disputes
part proofs/standings
part proofs/places
part proofs/reasons
part proofs/photographs

// What has become of an observation.
pub table Standing | label: Str {
  in_use           | "In use"
  implied          | "Implied by others"
  disputed         | "Needs another look"
  set_aside        | "Set aside"
}

// A work is drawn in the phase `first`, and would fit as well in any up to `last`. They count
// from 1.
pub data Place { first: Int, last: Int }

pub type Analysis {
  // What was analyzed. Only claims read it.
  survey: ProofOnly<Survey>,
  positions: Map<Int, Size>,
  work_count: Size,
  known: Chronology,
  trusted: List<Statement>,
  // Each has the ids of some observations that can't all be true.
  pub readonly contradictions: List<List<Int>>,
  // If there are two or more, the ids of the observations that would each, set aside, leave none.
  // Nothing is concluded from these.
  pub readonly suspects: List<Int>,
  pub readonly standings: Map<Int, Standing>,
  // A work that no observation mentions has no place, and nor does any photograph.
  pub readonly places: Map<Int, Place>,
}
  claim are_positions(@positions, @survey) and @known.size() == @positions.size
  claim @work_count == @survey.works.size
  claim are_undisputed(@trusted, @survey, @positions, @contradictions)
  claim follows_from(@known, @trusted)
  claim @known.has_limits_from(@trusted.map(it => it.fact))

pub fn analyze(survey: Survey) -> Analysis {
  // It runs whenever the page opens, so one bad survey would otherwise lock its owner out.
  claim terminates
  claim never panics except ["deep recursion"]

  // So the claims of `years`, `order` and the rest are about this survey.
  claim identical(result.survey, survey)

  claim result.contradictions.is_empty() == is_sound(survey)
  claim every ids in result.contradictions { is_contradiction(survey, ids) }
  claim result.takes_no_side()
  claim result.leaves_each_contradiction_open()
  claim every id: Int {
    result.suspects.has(id) == (result.contradictions.size >= 2 and is_sound_without(survey, id))
  }

  claim result.has_true_standings()
  claim if is_sound(survey) { result.trusted_links().map(it => it.id) == survey.link_ids() }

  // Evidence goes by the same rule as the diagram, as if it were a view that had every link.
  claim result.calls_implied(result.implied_among(survey.observations.keys()))
  claim result.are_just_enough(result.ids_in_use(), survey.observations.keys())

  claim every work: Int {
    result.places.has(work) == (survey.works.has(work) and has_evidence(survey, work))
  }

  claim result.has_places_in_order()
  claim if is_sound(survey) { result.has_tight_places() }

  positions = positions_of(survey)
  evidence = evidence_of(survey, positions)
  blank = Chronology(positions.size)
  sifted = sift(blank, evidence)
  known = deduce(positions.size, sifted.trusted.map(it => it.fact))
    else panic("what's trusted is consistent")

  work_count = survey.works.size
  proof chronology.has_a_history(known)
  implied = implied_links(sifted.trusted, work_count, survey.observations.keys())
  arranged = arrangement(known, evidence)
  arranged_works = arranged.of_first(work_count)
  contradictions = ids_of(sifted.contradictions)
  suspects = if contradictions.size >= 2 {
    lone_suspects(blank, evidence, sifted.contradictions)
  } else {
    []
  }

  proof trusted_are_undisputed(survey, positions, blank, evidence, sifted, contradictions)
  proof contradictions_are_real(survey, positions, blank, evidence, sifted, contradictions)
  proof soundness_carries_over(survey, positions, blank, evidence)

  spec clashes = sifted.contradictions
  found = Analysis {
    survey: proof_only(survey),
    contradictions,
    suspects,
    standings: standings_of(survey, sifted.trusted, implied),
    places: places_of(survey, positions, arranged_works),
    trusted: sifted.trusted,
    positions,
    work_count,
    known,
  }

  proof no_side_is_taken(found, blank, evidence)
  proof contradictions_are_left_open(found, blank, clashes)
  proof standings_are_true(found, implied)
  proof places_are_right(found, evidence, arranged, arranged_works)
  found
}

// While nothing is contradicted, adding a photograph never widens a range, loses an order or
// changes which links are implied. The survey's methods claim `adds_no_link_to` of each step in
// adding one, and `photographs_change_no_line` carries this on to the diagram.
pub proof fn photographs_only_narrow(was: Survey, now: Survey) {
  require now.adds_no_link_to(was) and is_sound(now)

  spec before = analyze(was)
  spec after = analyze(now)
  claim every work, _ in was.works {
    every year: Int {
      if after.years(work).has(year) { before.years(work).has(year) }
    }
  }

  claim every work, _ in was.works {
    every other, _ in was.works {
      before.order(work, other) == :unordered
        or after.order(work, other) == before.order(work, other)
    }
  }

  claim after.has_links_of(before)
  claim every id: Int {
    (after.standings.get(id) == :implied) == (before.standings.get(id) == :implied)
  }

  stays_sound_with_less(was, now)
  allows_fewer_pasts(before, after)
  has_same_links(before, after)
  calls_the_same_implied(before, after)
}

// Two views that have the same undisputed links hide the same ones, whatever else either has.
pub proof fn same_links_hide_alike(found: Analysis, ids: [Int], other: Analysis, other_ids: [Int]) {
  require other.has_links_of(found)
  require every id: Int {
    if found.is_undisputed_link(id) { ids.has(id) == other_ids.has(id) }
  }

  claim found.implied_among(ids) == other.implied_among(other_ids)

  sightings_are_not_links(found)
  filter_same(found.trusted_links(), it => ids.has(it.id), it => other_ids.has(it.id))
}

fn positions_of(survey: Survey) -> Map<Int, Size> {
  claim are_positions(result, survey)

  var positions = Map<Int, Size>()
  for position, number in survey.numbers() {
    invariant positions.size == position
    invariant every at, done in survey.numbers() {
      positions.get(done) == if at < position { some(at) } else { none }
    }

    positions[number] = position
  }

  positions
}

fn ids_of(clashes: [List<Statement>]) -> List<List<Int>> {
  claim name_each(result, clashes)

  clashes.map(clash => in_reading_order(clash))
}

fn evidence_of(survey: Survey, positions: Map<Int, Size>) -> List<Statement> {
  proved require are_positions(positions, survey)
  claim is_all_evidence(result, survey, positions)
  claim links_among(result, survey.works.size).map(it => it.id) == survey.link_ids()

  var evidence = List<Statement>()
  proof works_come_first(survey, positions)
  for at, id in survey.observations.keys() {
    invariant every statement in evidence { is_evidence(statement, survey, positions) }
    invariant every done in survey.observations.keys()[..at] {
      survey.observations[done].is_set_aside or has_id(evidence, done)
    }

    invariant evidence.filter(it => is_link(it.fact, survey.works.size)).map(it => it.id)
      == survey.observations.keys()[..at].filter(done => survey.has_link(done))

    observation = survey.observations[id]
    if observation.is_set_aside { continue }
    evidence.push(Statement { id, fact: fact_of(observation.finding, positions) })
  }

  evidence
}

// Whatever is overlain or cut must have been there first.
fn fact_of(finding: Finding, positions: Map<Int, Size>) -> Fact {
  match finding {
    :link(link) => match link.contact {
      :overlies | :cuts => :earlier(positions[link.object], positions[link.subject])
      :built_with => :together(positions[link.subject], positions[link.object])
    }
    :dating(dating) => :dated(positions[dating.subject], dating.years)
    :sighting(sighting) => {
      (work, photograph) = (positions[sighting.work], positions[sighting.photograph])
      if sighting.is_there { :earlier(work, photograph) } else { :earlier(photograph, work) }
    }
  }
}

// A sighting orders two things too, but one of them is past the works.
fn is_link(fact: Fact, work_count: Size) -> Bool {
  fact is not :dated(_, _) and fact.is_among(work_count)
}

fn links_among(statements: [Statement], work_count: Size) -> List<Statement> {
  statements.filter(it => is_link(it.fact, work_count))
}

// Of the links that have these ids, those that the rest of them imply. This makes that choice for
// Evidence and for every view of the diagram.
fn implied_links(trusted: [Statement], work_count: Size, ids: [Int]) -> Set<Int> {
  proved require any history: History { history.size >= work_count and all_true(trusted, history) }
  claim are_left_over(result, links_with(ids, trusted, work_count), work_count)

  wanted = Set.of(ids)
  links = links_among(trusted, work_count).filter(it => wanted.has(it.id))
  proof filter_same(links_among(trusted, work_count), it => wanted.has(it.id), it => ids.has(it.id))
  proof links_can_hold(trusted, links, work_count)
  needed = needed_links(work_count, links) else never
  needed_ids = Set.of(needed.map(it => it.id))
  Set.of(links.map(it => it.id).filter(id => not needed_ids.has(id)))
}

// It's given nothing but the links, so no date or photograph has any say in which are needed.
fn needed_links(work_count: Size, links: [Statement]) -> List<Statement>? {
  require links.all(it => is_link(it.fact, work_count))
  claim if result is some(needed) {
    are_essential(needed, links, work_count)
  } else {
    not any history: History { history.size == work_count and all_true(links, history) }
  }

  essential_links(try deduce(work_count, links.map(it => it.fact)), links)
}

fn standings_of(survey: Survey, trusted: [Statement], implied: Set<Int>) -> Map<Int, Standing> {
  claim every id: Int { result.get(id) == standing_of(id, survey, trusted, implied) }

  var standings = Map<Int, Standing>()
  for id, observation in survey.observations {
    invariant every other: Int {
      standings.get(other)
        == if _rest.has(other) { none } else { standing_of(other, survey, [], implied) }
    }

    standings[id] = if observation.is_set_aside { :set_aside } else { :disputed }
  }

  for at, statement in trusted {
    invariant every id: Int {
      standings.get(id) == standing_of(id, survey, trusted[..at], implied)
    }

    standings[statement.id] = if implied.has(statement.id) { :implied } else { :in_use }
  }

  standings
}

// What's known, with as much of the disputed evidence as fits, in the order that it was entered.
// Only the phases use this, so that a mistaken link doesn't make the diagram collapse.
fn arrangement(known: Chronology, evidence: [Statement]) -> Chronology {
  claim extends(result, known, evidence)

  var arranged = known
  for statement in evidence {
    if arranged.admits(statement.fact) { arranged = arranged.given(statement.fact) }
  }

  arranged
}

// `arranged` has only the works, so that a photograph takes up no phase.
fn places_of(survey: Survey, positions: Map<Int, Size>, arranged: Chronology) -> Map<Int, Place> {
  proved require are_positions(positions, survey) and arranged.size() == survey.works.size
  claim every work: Int {
    result.has(work) == (survey.works.has(work) and has_evidence(survey, work))
  }

  claim keep_order(result, positions, arranged)
  claim if leaves_lone_works(arranged, survey, positions) { are_tight(result, positions, arranged) }

  phases = phases_of(arranged)
  var places = Map<Int, Place>()
  for number, _ in survey.works {
    invariant every work: Int {
      places.has(work)
        == (survey.works.has(work) and has_evidence(survey, work) and not _rest.has(work))
    }

    invariant every work, place in places {
      positions.get(work) is some(at) and is_place_of(place, arranged, phases, at)
    }

    if survey.observations.any((_, it) => it.finding.mentions(number) and not it.is_set_aside) {
      position = positions[number]
      last = last_free_phase(arranged, phases, position)
      places[number] = Place { first: phases[position] + 1, last: last + 1 }
    }
  }

  proof places_follow_phases(places, survey, positions, arranged, phases)
  places
}

// Whether the survey has this work or photograph. Years, order and reasons are given for either, so
// in the methods below, `number` and `other` may each be a work's or a photograph's.
pub fn Analysis.has(self, number: Int) -> Bool {
  claim result == @survey.has(number)

  @positions.has(number)
}

pub fn Analysis.years(self, number: Int) -> Span {
  require @has(number)

  // The range has every year in which it could have been made or taken, and no other.
  claim every year: Int {
    result.has(year) == any past: Past { @allows(past) and came_in(past, number, year) }
  } by {
    years_are_exact(self, number, year)
  }

  @known.spans[@positions[number]]
}

// Where `number` stands relative to `other`.
pub fn Analysis.order(self, number: Int, other: Int) -> Order {
  require @has(number) and @has(other)
  claim (result == :earlier) == @is_surely_before(number, other)
  claim (result == :later) == @is_surely_before(other, number)
  claim (result == :together) == @are_surely_together(number, other)

  // They're unordered exactly when either could have come first.
  claim (result == :unordered) == (@may_be_before(number, other) and @may_be_before(other, number))

  // Nothing puts it in order but evidence about it.
  claim if number != other and not has_evidence(@survey, number) { result == :unordered }

  proof order_is_exact(self, number, other)
  proof lone_works_are_unordered(self)
  compare(@known, @positions[number], @positions[other])
}

// Of the undisputed links that have these ids, those that a view with no other links should hide.
pub fn Analysis.implied_among(self, ids: [Int]) -> Set<Int> {
  claim every id in result { ids.has(id) and @is_undisputed_link(id) }
  claim every rest: List<Int> {
    if @leaves_out(rest, ids, result) { @are_just_enough(rest, ids) }
  } by {
    if @leaves_out(rest, ids, result) { hiding_is_exact(self, ids, result, rest) }
  }

  proof chronology.has_a_history(@known)
  proof sightings_are_not_links(self)
  implied_links(@trusted, @work_count, ids)
}

// What the photograph must show of the work, by all the evidence that counts.
pub fn Analysis.answer(self, work: Int, photograph: Int) -> Answer {
  require @has(work) and @has(photograph)
  claim (result == :there) == @is_surely_before(work, photograph)
  claim (result == :not_yet_there) == @is_surely_before(photograph, work)

  match @order(work, photograph) {
    :earlier => :there
    :later => :not_yet_there
    :together | :unordered => :cant_tell
  }
}

// The ids of some observations that are enough to put the two in their order.
pub fn Analysis.why_ordered(self, number: Int, other: Int) -> List<Int> {
  require @has(number) and @has(other)
  claim every id in result { @counts(id) }
  claim every past: Past {
    if bears_out_each(past, @survey, result, none) {
      match @order(number, other) {
        :earlier => came_before(past, number, other)
        :later => came_before(past, other, number)
        :together => came_together(past, number, other)
        :unordered => result.is_empty()
      }
    }
  } by {
    reasons_carry_over(self, result, past)
  }

  (a, b) = (@positions[number], @positions[other])
  reasons = @evidence_against(
    if @order(number, other) == :earlier { :earlier(b, a) } else { :earlier(a, b) }
  )
  proof reasons_settle_the_order(self, reasons, a, b)
  reasons
}

// The same for the first of its years. They're a record of that year, and the links and sightings
// that carry it here.
pub fn Analysis.why_no_earlier(self, number: Int) -> List<Int> {
  require @has(number)
  claim every id in result { @counts(id) }
  claim every past: Past {
    if bears_out_each(past, @survey, result, none) and @years(number).from is some(first) {
      past[number].year >= first
    }
  } by {
    reasons_carry_over(self, result, past)
  }

  (at, limit) = (@positions[number], @years(number).from else return [])
  for record in @trusted {
    :dated(source, span) = record.fact else continue
    if span.from == limit and not @known.admits(:earlier(at, source)) {
      return @along_with(record, @evidence_against(:earlier(at, source)))
    }
  }

  never
}

pub fn Analysis.why_no_later(self, number: Int) -> List<Int> {
  require @has(number)
  claim every id in result { @counts(id) }
  claim every past: Past {
    if bears_out_each(past, @survey, result, none) and @years(number).to is some(last) {
      past[number].year <= last
    }
  } by {
    reasons_carry_over(self, result, past)
  }

  (at, limit) = (@positions[number], @years(number).to else return [])
  for record in @trusted {
    :dated(source, span) = record.fact else continue
    if span.to == limit and not @known.admits(:earlier(source, at)) {
      return @along_with(record, @evidence_against(:earlier(source, at)))
    }
  }

  never
}

fn Analysis.along_with(self, record: Statement, links: [Int]) -> List<Int> {
  claim every id: Int {
    result.has(id) == (has_id(@trusted, id) and (id == record.id or links.has(id)))
  }

  in_reading_order(@trusted.filter(it => it.id == record.id or links.has(it.id)))
}

// The reason for a conclusion is whatever would clash with its opposite.
fn Analysis.evidence_against(self, opposite: Fact) -> List<Int> {
  proved require opposite.is_among(@known.size())
  claim every id in result { has_id(@trusted, id) }
  claim if @known.admits(opposite) { result.is_empty() } else { @rules_out(result, opposite) }

  proof admits_just_the_possible(@known, opposite)
  supposed = deduce(@known.size(), [opposite]) else return []
  prove every history: History {
    supposed.allows(history) == (history.size == @known.size() and opposite.is_true_of(history))
  }

  in_reading_order(find_clash(supposed, @trusted) else [])
}

pub fn Analysis.phase_count(self) -> Int {
  claim every _, place in @places { place.first <= result }
  claim if @places.is_empty() {
    result == 0
  } else {
    any _, place in @places { place.first == result }
  }

  @places.values().map(it => it.first).max() else 0
}

// With no phase, returns the works that have no place yet.
pub fn Analysis.works_in(self, phase: Int?) -> List<Int> {
  claim every work: Int {
    result.has(work) == (@survey.works.has(work) and @places.get(work)?.first == phase)
  }

  @positions.filter((work, at) => at < @work_count and @places.get(work)?.first == phase).keys()
}

// The narrowest span that has all the possible years of all of a phase's works.
pub fn Analysis.phase_years(self, phase: Int) -> Span {
  claim every work, place in @places {
    every year: Int {
      if @survey.works.has(work) and place.first == phase and @years(work).has(year) {
        result.has(year)
      }
    }
  }

  span_around(@works_in(phase).map(work => @years(work)))
}
