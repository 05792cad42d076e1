// Separates the observations that can be relied on from those that need another look. Nothing here
// guesses which side of a contradiction is wrong, so all of its observations are held back.
import ./chronology { Chronology }
import ./facts { History }
import ./statements {
  Statement, all_true, are_among, can_all_be_true, can_hold, can_hold_without, find_clash,
  find_clash_quickly, is_minimal_clash,
}

pub data Sifted { trusted: List<Statement>, contradictions: List<List<Statement>> = [] }

pub fn sift(blank: Chronology, evidence: [Statement]) -> Sifted {
  require are_among(evidence, blank.size())
  proved require blank.knows_nothing()
  claim result.accounts_for(blank, evidence)
  claim can_hold(blank, result.trusted)

  // Sound evidence is never called into question.
  claim result.contradictions.is_empty() == can_hold(blank, evidence)
  claim if result.contradictions.is_empty() { result.trusted == evidence }

  // What's trusted takes no side: it leaves room for any way of settling a contradiction, and so
  // for any one of the held-back statements to be true.
  claim every clash in result.contradictions { leaves_open(blank, result.trusted, clash) }
  claim every statement in evidence {
    if blank.admits(statement.fact) { can_join(blank, result.trusted, statement) }
  }

  var sifted = Sifted { trusted: evidence }
  while find_clash(blank, sifted.trusted) is some(clash) {
    invariant sifted.accounts_for(blank, evidence)
    decreases sifted.trusted.size

    prove any statement in sifted.trusted { clash.has(statement) }
    sifted.hold_back(clash, sifted.contradictions.size)
  }

  // If a second record agrees with one side of a contradiction, the loop above leaves it standing,
  // and the page would have taken that side. So each contradiction is tried against all that's
  // left.
  var tried: Size = 0
  while sifted.contradictions.get(tried) is some(listed) {
    invariant sifted.accounts_for(blank, evidence) and can_hold(blank, sifted.trusted)
    invariant every clash in sifted.contradictions[..tried] {
      leaves_open(blank, sifted.trusted, clash)
    }

    decreases 2 * sifted.trusted.size + sifted.contradictions.size - tried

    if further_clash(blank, sifted.trusted, listed) is some(clash) {
      // Short ones are tried first, since a long one hands its length on to those that it finds.
      shorter = sifted.contradictions[tried..].count(it => it.size <= clash.size)
      sifted.hold_back(clash, tried + shorter)
    } else {
      tried += 1
    }
  }

  prove every clash in sifted.contradictions {
    every at, statement in clash {
      if blank.admits(statement.fact) { can_join(blank, sifted.trusted, statement) }
    }
  } by {
    each_can_join(blank, sifted.trusted, clash, at)
  }

  sifted
}

// The ids of the statements that could each be the only wrong one. Such a statement has to be in
// every contradiction, so only those are tried.
pub fn lone_suspects(
  blank: Chronology,
  evidence: [Statement],
  clashes: [List<Statement>],
) -> List<Int> {
  require are_among(evidence, blank.size())
  proved require not clashes.is_empty()
  proved require every clash in clashes {
    not can_hold(blank, clash) and every statement in clash { evidence.has(statement) }
  }

  claim every id: Int { result.has(id) == can_hold_apart_from(blank, evidence, id) }

  prove every id: Int {
    can_hold_apart_from(blank, evidence, id) == can_hold(blank, evidence.filter(it => it.id != id))
  }

  prove every id: Int {
    every clash in clashes {
      if can_hold_apart_from(blank, evidence, id) {
        any it in clash { it.id == id }
      }
    }
  }

  evidence
    .map(it => it.id)
    .filter(id => clashes.all(clash => clash.any(it => it.id == id)))
    .filter(id => can_all_be_true(blank, evidence.filter(it => it.id != id)))
}

pub spec fn can_hold_apart_from(blank: Chronology, evidence: [Statement], id: Int) -> Bool {
  any history: History {
    blank.allows(history)
      and every statement in evidence { statement.id == id or statement.fact.is_true_of(history) }
  }
}

// A statement that's possible by itself isn't the whole of a clash, so another could be the wrong
// one.
proof fn each_can_join(blank: Chronology, trusted: [Statement], clash: [Statement], at: Size) {
  require at < clash.size and clash[at].fact.is_among(blank.size())
  require not can_hold(blank, clash) and leaves_open(blank, trusted, clash)
  claim if blank.admits(clash[at].fact) { can_join(blank, trusted, clash[at]) }

  chronology.admits_just_the_possible(blank, clash[at].fact)
}

// Returns a contradiction between what's trusted and all but one of the statements that are
// `listed`, if there is one.
fn further_clash(blank: Chronology, trusted: [Statement], listed: [Statement]) -> List<Statement>? {
  require are_among(trusted, blank.size()) and are_among(listed, blank.size())
  proved require blank.knows_nothing()
  proved require can_hold(blank, trusted) and is_minimal_clash(blank, listed)
  claim (result is none) == leaves_open(blank, trusted, listed)
  claim if result is some(clash) {
    is_minimal_clash(blank, clash)
      and (every statement in clash { trusted.has(statement) or listed.has(statement) })
      and any statement in trusted { clash.has(statement) }
  }

  for wrong in 0..listed.size {
    invariant every done in 0..wrong { can_join_without(blank, trusted, listed, done) }

    rest = listed[..wrong] + listed[wrong + 1..]
    prove can_hold_without(blank, listed, wrong) and can_hold(blank, rest)
    if find_clash_quickly(blank, trusted + rest) is some(clash) { return clash }
  }

  none
}

// Whichever statement of the clash is the wrong one, the rest could be true along with all that's
// trusted.
pub spec fn leaves_open(blank: Chronology, trusted: [Statement], clash: [Statement]) -> Bool {
  every wrong in 0..clash.size { can_join_without(blank, trusted, clash, wrong) }
}

spec fn can_join_without(
  blank: Chronology,
  trusted: [Statement],
  clash: [Statement],
  wrong: Int,
) -> Bool {
  any history: History {
    blank.allows(history)
      and all_true(trusted, history)
      and every at, statement in clash { at == wrong or statement.fact.is_true_of(history) }
  }
}

pub spec fn can_join(blank: Chronology, trusted: [Statement], other: Statement) -> Bool {
  any history: History {
    blank.allows(history) and all_true(trusted, history) and other.fact.is_true_of(history)
  }
}

// Each statement is either trusted or in a contradiction, and each contradiction is a real one.
pub spec fn Sifted.accounts_for(self, blank: Chronology, evidence: [Statement]) -> Bool {
  (every statement in @trusted { evidence.has(statement) })
    and (every clash in @contradictions {
      every statement in clash { evidence.has(statement) }
    })
    and (every clash in @contradictions { is_minimal_clash(blank, clash) })
    and every statement in evidence {
      @trusted.has(statement) != any clash in @contradictions { clash.has(statement) }
    }
}

fn Sifted.hold_back(edit self, take clash: List<Statement>, place: Size) {
  require place <= @contradictions.size

  @trusted.retain(statement => not clash.has(statement))
  @contradictions.insert(place, clash)
}
