part of analysis

// Why the reasons that are given for a conclusion are enough for it.

spec fn Analysis.fits_reasons(self, history: [Time], ids: [Int]) -> Bool {
  history.size == @known.size() and every statement in @trusted {
    if ids.has(statement.id) { statement.fact.is_true_of(history) }
  }
}

spec fn Analysis.rules_out(self, ids: [Int], fact: Fact) -> Bool {
  every history: History {
    not (@fits_reasons(history, ids) and fact.is_true_of(history))
  }
}

proof fn reasons_carry_over(found: Analysis, ids: [Int], past: Past) {
  claim if bears_out_each(past, found.survey, ids, none) {
    any history: History {
      are_alike(past, history, found.positions) and found.fits_reasons(history, ids)
    }
  }

  statements_carry_over(found.survey, found.positions, found.trusted)
}

// Reasons that rule out one order leave no doubt: either they put the works in the other order, or
// they tie them together.
proof fn reasons_settle_the_order(found: Analysis, ids: [Int], a: Size, b: Size) {
  require a < found.known.size() and b < found.known.size()
  claim if compare(found.known, a, b) == :earlier and found.rules_out(ids, :earlier(b, a)) {
    every history: History {
      if found.fits_reasons(history, ids) { history[a].is_before(history[b]) }
    }
  }

  claim if compare(found.known, a, b) == :later and found.rules_out(ids, :earlier(a, b)) {
    every history: History {
      if found.fits_reasons(history, ids) { history[b].is_before(history[a]) }
    }
  }

  claim if compare(found.known, a, b) == :together and found.rules_out(ids, :earlier(a, b)) {
    every history: History {
      if found.fits_reasons(history, ids) { history[a] == history[b] }
    }
  }

  chronology.has_a_history(found.known)
  prove every history: History {
    if found.known.allows(history) { found.fits_reasons(history, ids) }
  }

  prove every tied: History {
    every apart: History {
      if found.fits_reasons(tied, ids)
          and found.fits_reasons(apart, ids)
          and tied[a] == tied[b]
          and apart[a] != apart[b] {
        not found.rules_out(ids, :earlier(a, b)) and not found.rules_out(ids, :earlier(b, a))
      }
    }
  } by {
    tie_can_be_broken(found, ids, tied, apart, a, b)
    tie_can_be_broken(found, ids, tied, apart, b, a)
  }
}

// If two works could be at the same time, and also could not be, then either could be the first.
proof fn tie_can_be_broken(
  found: Analysis,
  ids: [Int],
  tied: History,
  apart: History,
  a: Size,
  b: Size,
) {
  require found.fits_reasons(tied, ids) and found.fits_reasons(apart, ids)
  require a < tied.size and b < tied.size and tied[a] == tied[b] and apart[a] != apart[b]
  claim not found.rules_out(ids, :earlier(a, b))

  broken = with_ties_broken(tied, apart, a)
  prove found.fits_reasons(broken, ids) and Fact.earlier(a, b).is_true_of(broken)
}

fn rank(history: [Time], time: Time) -> Size { history.count(other => other.is_before(time)) }

// Of works that are at the same time, those that `apart` puts with `first` go ahead of the rest.
fn with_ties_broken(tied: [Time], apart: [Time], first: Size) -> History {
  require apart.size == tied.size and first < tied.size
  claim never panics

  List.filled_by(tied.size, work => Time {
    year: tied[work].year,
    turn: 2 * Int(rank(tied, tied[work])) + Int(apart[work] != apart[first]),
  })
}
