// Separates the observations that can be relied on from those that need another look. Nothing here
// guesses which side of a contradiction is wrong, so all of its observations are held back.
import ./chronology { Chronology }
import ./statements { Statement, are_among, can_hold, find_clash, is_minimal_clash }

pub data Sifted { trusted: List<Statement>, contradictions: List<List<Statement>> = [] }

pub fn sift(blank: Chronology, evidence: [Statement]) -> Sifted {
  require are_among(evidence, blank.size())
  claim result.accounts_for(blank, evidence)
  claim can_hold(blank, result.trusted)

  // Sound evidence is never called into question.
  claim result.contradictions.is_empty() == can_hold(blank, evidence)

  var sifted = Sifted { trusted: evidence }
  while find_clash(blank, sifted.trusted) is some(clash) {
    invariant sifted.accounts_for(blank, evidence)

    sifted.hold_back(clash)
  }

  // If two records disagree with a third, the loop above leaves one of the two standing, and the
  // page would have taken its side. So each suspect is also tried against all that's left.
  for suspect in evidence.filter(statement => not sifted.trusted.has(statement)) {
    invariant sifted.accounts_for(blank, evidence) and can_hold(blank, sifted.trusted)

    // A statement that contradicts itself would be found again forever.
    if not blank.admits(suspect.fact) { continue }
    while find_clash(blank, copy sifted.trusted + [suspect]) is some(clash) {
      sifted.hold_back(clash)
    }
  }

  sifted
}

// Each statement is either trusted or in a contradiction, and each contradiction is a real one.
pub spec fn Sifted.accounts_for(self, blank: Chronology, evidence: [Statement]) -> Bool {
  (every statement in @trusted { evidence.has(statement) })
    and (every clash in @contradictions {
      every statement in clash { evidence.has(statement) }
    })
    and (every clash in @contradictions { is_minimal_clash(blank, clash) })
    and every statement in evidence {
      @trusted.has(statement) != any clash in @contradictions { clash.has(statement) }
    }
}

fn Sifted.hold_back(edit self, take clash: List<Statement>) {
  @trusted.retain(statement => not clash.has(statement))
  @contradictions.push(clash)
}
