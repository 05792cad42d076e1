part of analysis

// The other rules are proved of histories and facts. These lemmas carry that over to pasts and
// observations.

// Each work and photograph has a position of its own, and each position has one of them.
spec fn are_positions(positions: Map<Int, Size>, survey: Survey) -> Bool {
  positions.size == survey.numbers().size
    and (every at, number in survey.numbers() { positions.get(number) == some(at) })
    and every number, at in positions { at < positions.size and survey.numbers()[at] == number }
}

proof fn works_come_first(survey: Survey, positions: Map<Int, Size>) {
  require are_positions(positions, survey)
  claim every number: Int { positions.has(number) == survey.has(number) }
  claim every number, at in positions { survey.works.has(number) == (at < survey.works.size) }
  claim every at, number in survey.works.keys() { positions.get(number) == some(at) }
  claim every number, at in positions {
    if at < survey.works.size { survey.works.keys()[at] == number }
  }
}

spec fn are_alike(past: Past, history: [Time], positions: Map<Int, Size>) -> Bool {
  history.size == positions.size
    and every number, at in positions { at < history.size and past.get(number) == history[at] }
}

proof fn past_has_a_history(survey: Survey, positions: Map<Int, Size>, past: Past) {
  require are_positions(positions, survey) and covers(past, survey)
  claim are_alike(past, as_history(past, survey), positions)
}

fn as_history(past: Past, survey: Survey) -> History {
  claim never panics

  survey.numbers().map(number => past.get(number) else Time { year: 0, turn: 0 })
}

proof fn history_has_a_past(survey: Survey, positions: Map<Int, Size>, history: History) {
  require are_positions(positions, survey) and history.size == positions.size
  claim are_alike(as_past(history, positions), history, positions)
  claim covers(as_past(history, positions), survey)
}

fn as_past(history: [Time], positions: Map<Int, Size>) -> Past {
  claim never panics
  claim terminates
  claim every number, at in positions { result.get(number) == history.get(at) }

  var past = Past()
  for number, at in positions {
    invariant past.size + _rest.size() <= positions.size

    if history.get(at) is some(time) { past[number] = time }
  }

  past
}

// The statement is what an observation says, and that observation isn't set aside.
spec fn is_evidence(statement: Statement, survey: Survey, positions: Map<Int, Size>) -> Bool {
  survey.observations.get(statement.id) is some(observation)
    and not observation.is_set_aside
    and statement.fact.is_among(positions.size)
    and translates(statement.fact, observation.finding, positions)
}

spec fn translates(fact: Fact, finding: Finding, positions: Map<Int, Size>) -> Bool {
  match (fact, finding) {
    (:earlier(a, b), :link(link)) => link.contact != :built_with
      and positions.get(link.object) == a
      and positions.get(link.subject) == b
    (:together(a, b), :link(link)) => link.contact == :built_with
      and positions.get(link.subject) == a
      and positions.get(link.object) == b
    (:dated(at, span), :dating(dating)) =>
      positions.get(dating.subject) == at and span == dating.years
    (:earlier(a, b), :sighting(sighting)) => positions.get(sighting.work)
        == (if sighting.is_there { a } else { b })
      and positions.get(sighting.photograph) == (if sighting.is_there { b } else { a })
    else => false
  }
}

spec fn has_id(statements: [Statement], id: Int) -> Bool {
  any statement in statements { statement.id == id }
}

spec fn is_all_evidence(
  statements: [Statement],
  survey: Survey,
  positions: Map<Int, Size>,
) -> Bool {
  (every statement in statements { is_evidence(statement, survey, positions) })
    and every id, observation in survey.observations {
      observation.is_set_aside or has_id(statements, id)
    }
}

spec fn are_undisputed(
  trusted: [Statement],
  survey: Survey,
  positions: Map<Int, Size>,
  contradictions: [List<Int>],
) -> Bool {
  (every statement in trusted {
    is_evidence(statement, survey, positions) and not is_in_any(contradictions, statement.id)
  })
    and every id, observation in survey.observations {
      observation.is_set_aside or is_in_any(contradictions, id) or has_id(trusted, id)
    }
}

spec fn follows_from(known: Chronology, statements: [Statement]) -> Bool {
  every history: History {
    known.allows(history) == (history.size == known.size() and all_true(statements, history))
  }
}

spec fn name_each(ids: [List<Int>], clashes: [List<Statement>]) -> Bool {
  ids.size == clashes.size and every at in 0..ids.size {
    every id: Int { ids[at].has(id) == has_id(clashes[at], id) }
  }
}

proof fn trusted_are_undisputed(
  survey: Survey,
  positions: Map<Int, Size>,
  blank: Chronology,
  evidence: [Statement],
  sifted: Sifted,
  contradictions: [List<Int>],
) {
  require is_all_evidence(evidence, survey, positions)
    and name_each(contradictions, sifted.contradictions)
  require sifted.accounts_for(blank, evidence)
  claim are_undisputed(sifted.trusted, survey, positions, contradictions)
}

proof fn are_allowed_alike(found: Analysis, past: Past, history: History) {
  require are_alike(past, history, found.positions)
  claim found.allows(past) == found.known.allows(history)

  prove every statement in found.trusted {
    statement.fact.is_true_of(history)
      == bears_out(past, found.survey.observations[statement.id].finding)
  }
}

// Each past that's allowed is a history that's allowed, and the other way round.
proof fn pasts_are_histories(found: Analysis) {
  claim every past: Past {
    if found.allows(past) {
      any history: History {
        are_alike(past, history, found.positions) and found.known.allows(history)
      }
    }
  } by {
    past_has_a_history(found.survey, found.positions, past)
    are_allowed_alike(found, past, as_history(past, found.survey))
  }

  claim every history: History {
    if found.known.allows(history) {
      any past: Past {
        are_alike(past, history, found.positions) and found.allows(past)
      }
    }
  } by {
    history_has_a_past(found.survey, found.positions, history)
    are_allowed_alike(found, as_past(history, found.positions), history)
  }
}

proof fn years_are_exact(found: Analysis, number: Int, year: Int) {
  require found.positions.has(number)
  claim found.known.spans[found.positions[number]].has(year)
    == any past: Past { found.allows(past) and came_in(past, number, year) }

  pasts_are_histories(found)
  spans_are_exact(found.known, found.positions[number], year)
}

proof fn order_is_exact(found: Analysis, number: Int, other: Int) {
  require found.positions.has(number) and found.positions.has(other)

  spec order = compare(found.known, found.positions[number], found.positions[other])
  claim (order == :earlier) == found.is_surely_before(number, other)
  claim (order == :later) == found.is_surely_before(other, number)
  claim (order == :together) == found.are_surely_together(number, other)
  claim (order == :unordered)
    == (found.may_be_before(number, other) and found.may_be_before(other, number))

  pasts_are_histories(found)
  orders_are_exact(found.known, found.positions[number], found.positions[other])
}

// Each statement is true of the history just if its observation is true of the past.
spec fn agree(past: Past, history: [Time], survey: Survey, statements: [Statement]) -> Bool {
  covers(past, survey) and history.size == survey.numbers().size and every statement in statements {
    survey.observations.get(statement.id) is some(observation)
      and statement.fact.is_true_of(history) == bears_out(past, observation.finding)
  }
}

proof fn statements_carry_over(survey: Survey, positions: Map<Int, Size>, statements: [Statement]) {
  require are_positions(positions, survey)
  require every statement in statements { is_evidence(statement, survey, positions) }
  claim every past: Past {
    if covers(past, survey) {
      any history: History {
        are_alike(past, history, positions) and agree(past, history, survey, statements)
      }
    }
  } by {
    past_has_a_history(survey, positions, past)
  }

  claim every history: History {
    if history.size == positions.size {
      any past: Past {
        are_alike(past, history, positions) and agree(past, history, survey, statements)
      }
    }
  } by {
    history_has_a_past(survey, positions, history)
  }
}
