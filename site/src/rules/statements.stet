// Facts that remember which observation they came from, and the search for those that clash.
import ./chronology { Chronology, has_a_history }
import ./facts { Fact, History, Time }
import ./timeline { guess }

pub data Statement { id: Int, fact: Fact }

pub spec fn all_true(statements: [Statement], history: [Time]) -> Bool {
  every statement in statements { statement.fact.is_true_of(history) }
}

// Whether the statements could all be true, along with what's known.
pub spec fn can_hold(known: Chronology, statements: [Statement]) -> Bool {
  any history: History { known.allows(history) and all_true(statements, history) }
}

// Whether they could all be true, apart from the one at `skipped`.
pub spec fn can_hold_without(known: Chronology, statements: [Statement], skipped: Int) -> Bool {
  any history: History {
    known.allows(history)
      and every at, statement in statements { at == skipped or statement.fact.is_true_of(history) }
  }
}

// They can't all be true, and none is a bystander: without any one of them, the rest agree.
pub spec fn is_minimal_clash(known: Chronology, clash: [Statement]) -> Bool {
  not can_hold(known, clash) and every at in 0..clash.size { can_hold_without(known, clash, at) }
}

pub fn are_among(statements: [Statement], count: Size) -> Bool {
  statements.all(statement => statement.fact.is_among(count))
}

// Returns some of the statements that can't all be true along with what's known, or none if they
// all could be.
pub fn find_clash(known: Chronology, statements: [Statement]) -> List<Statement>? {
  require are_among(statements, known.size())
  claim (result is none) == can_hold(known, statements)
  claim if result is some(clash) {
    every statement in clash { statements.has(statement) }
  }

  claim if result is some(clash) { is_minimal_clash(known, clash) }

  at = longest_agreement(known, statements)
  last = try statements.get(at)
  if not known.admits(last.fact) { return [last] }

  others = find_clash((copy known).given(last.fact), statements[..at]) else never
  others + [last]
}

// The same with nothing known, though it may pick another clash. `find_clash` works out the whole
// order for each statement of its answer, so here it's only given the few that a guess suspects.
pub fn find_clash_quickly(blank: Chronology, statements: [Statement]) -> List<Statement>? {
  require are_among(statements, blank.size())
  proved require blank.knows_nothing()
  claim (result is none) == can_hold(blank, statements)
  claim if result is some(clash) {
    is_minimal_clash(blank, clash) and every statement in clash { statements.has(statement) }
  }

  match guess(blank.size(), statements) {
    :fits(history) => if statements.all(it => it.fact.is_true_of(history)) { return none }
    :clashes(suspects) => if find_clash(blank, suspects) is some(clash) { return clash }
  }

  find_clash(blank, statements)
}

pub fn can_all_be_true(known: Chronology, statements: [Statement]) -> Bool {
  require are_among(statements, known.size())
  claim result == can_hold(known, statements)

  longest_agreement(known, statements) == statements.size
}

// How many of the statements can be taken in turn, before one of them is impossible.
fn longest_agreement(start: Chronology, statements: [Statement]) -> Size {
  require are_among(statements, start.size())
  claim result <= statements.size and can_hold(start, statements[..result])
  claim if result < statements.size { not can_hold(start, statements[..result + 1]) }

  var known = start
  for at, statement in statements {
    invariant every history: History {
      known.allows(history) == (start.allows(history) and all_true(statements[..at], history))
    }

    proof has_a_history(known)
    if not known.admits(statement.fact) { return at }
    known = known.given(statement.fact)
  }

  proof has_a_history(known)
  statements.size
}

// Returns the ids of a chain or a loop of statements, arranged so that each leads on to the next.
pub fn in_reading_order(statements: [Statement]) -> List<Int> {
  claim every id: Int {
    result.has(id) == any statement in statements { statement.id == id }
  }

  // The ends of a chain have the fewest neighbors, so one of them goes first.
  var left = statements.sorted_by(it => (statements.count(other => it.touches(other)), it.id))
  var ids = List<Int>(), next: Size = 0
  while not left.is_empty() {
    invariant every id in ids {
      any statement in statements { statement.id == id }
    }

    invariant every statement in left { statements.has(statement) }
    invariant every statement in statements { ids.has(statement.id) or left.has(statement) }

    statement = left.remove(next)
    ids.push(statement.id)
    next = left.find_where(other => statement.touches(other)) else 0
  }

  ids
}

fn Statement.touches(self, other: Statement) -> Bool {
  @fact.works().any(work => other.fact.works().has(work))
}
