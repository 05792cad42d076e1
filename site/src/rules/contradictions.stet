// Separates the observations that can be relied on from those that need another look. Nothing here
// guesses which side of a contradiction is wrong, so all of its observations are held back.
import ./chronology { Chronology }
import ./facts { History }
import ./statements { Statement, all_true, are_among, can_hold, find_clash, is_minimal_clash }

pub data Sifted { trusted: List<Statement>, contradictions: List<List<Statement>> = [] }

pub fn sift(blank: Chronology, evidence: [Statement]) -> Sifted {
  require are_among(evidence, blank.size())
  claim result.accounts_for(blank, evidence)
  claim can_hold(blank, result.trusted)

  // Sound evidence is never called into question.
  claim result.contradictions.is_empty() == can_hold(blank, evidence)

  // What's trusted takes no side: it leaves room for any one of the held-back statements to be
  // true.
  claim every statement in evidence {
    if blank.admits(statement.fact) { can_join(blank, result.trusted, statement) }
  }

  var sifted = Sifted { trusted: evidence }
  while find_clash(blank, sifted.trusted) is some(clash) {
    invariant sifted.accounts_for(blank, evidence)
    decreases sifted.trusted.size

    proof chronology.has_a_history(blank)
    prove any statement in sifted.trusted { clash.has(statement) }
    sifted.hold_back(clash)
  }

  // If two records disagree with a third, the loop above leaves one of the two standing, and the
  // page would have taken its side. So each suspect is also tried against all that's left.
  spec agreed = sifted.trusted
  suspects = evidence.filter(statement => not sifted.trusted.has(statement))
  for at, suspect in suspects {
    invariant sifted.accounts_for(blank, evidence) and can_hold(blank, sifted.trusted)
    invariant is_part_of(sifted.trusted, agreed)
    invariant every tried in suspects[..at] {
      if blank.admits(tried.fact) { can_join(blank, sifted.trusted, tried) }
    }

    // A statement that contradicts itself would be found again forever.
    if not blank.admits(suspect.fact) { continue }
    spec before = sifted.trusted
    while find_clash(blank, copy sifted.trusted + [suspect]) is some(clash) {
      invariant is_part_of(sifted.trusted, before)
      decreases sifted.trusted.size

      proof chronology.admits_just_the_possible(blank, suspect.fact)
      prove any statement in sifted.trusted { clash.has(statement) }
      sifted.hold_back(clash)
    }

    prove can_join(blank, sifted.trusted, suspect)
    prove every tried in suspects[..at] {
      if blank.admits(tried.fact) { can_join(blank, sifted.trusted, tried) }
    }
  }

  prove every statement in agreed { can_join(blank, sifted.trusted, statement) }
  sifted
}

spec fn is_part_of(fewer: [Statement], all: [Statement]) -> Bool {
  every statement in fewer { all.has(statement) }
}

pub spec fn can_join(blank: Chronology, trusted: [Statement], other: Statement) -> Bool {
  any history: History {
    blank.allows(history) and all_true(trusted, history) and other.fact.is_true_of(history)
  }
}

// Each statement is either trusted or in a contradiction, and each contradiction is a real one.
pub spec fn Sifted.accounts_for(self, blank: Chronology, evidence: [Statement]) -> Bool {
  (every statement in @trusted { evidence.has(statement) })
    and (every clash in @contradictions {
      every statement in clash { evidence.has(statement) }
    })
    and (every clash in @contradictions { is_minimal_clash(blank, clash) })
    and every statement in evidence {
      @trusted.has(statement) != any clash in @contradictions { clash.has(statement) }
    }
}

fn Sifted.hold_back(edit self, take clash: List<Statement>) {
  @trusted.retain(statement => not clash.has(statement))
  @contradictions.push(clash)
}
