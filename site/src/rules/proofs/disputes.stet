part of analysis

// What `sift` proves of statements is true of their observations.

// Nothing is known, so only a work that's earlier than itself is ruled out.
spec fn is_blank(blank: Chronology, count: Size) -> Bool {
  blank.size() == count
    and (every history: History { blank.allows(history) == (history.size == count) })
    and every fact: Fact {
      if fact.is_among(count) { blank.admits(fact) or (fact is :earlier(a, b) and a == b) }
    }
}

proof fn soundness_carries_over(
  survey: Survey,
  positions: Map<Int, Size>,
  blank: Chronology,
  evidence: [Statement],
) {
  require is_blank(blank, positions.size)
  require are_positions(positions, survey) and is_all_evidence(evidence, survey, positions)
  claim is_sound(survey) == can_hold(blank, evidence)
  claim every id: Int {
    is_sound_without(survey, id) == can_hold_apart_from(blank, evidence, id)
  }

  statements_carry_over(survey, positions, evidence)
}

proof fn contradictions_are_real(
  survey: Survey,
  positions: Map<Int, Size>,
  blank: Chronology,
  evidence: [Statement],
  sifted: Sifted,
  contradictions: [List<Int>],
) {
  require is_blank(blank, positions.size)
  require are_positions(positions, survey) and is_all_evidence(evidence, survey, positions)
  require name_each(contradictions, sifted.contradictions)
  require sifted.accounts_for(blank, evidence)
  claim every at, ids in contradictions { is_contradiction(survey, ids) } by {
    clash_is_real(survey, positions, blank, sifted.contradictions[at], ids)
  }
}

proof fn clash_is_real(
  survey: Survey,
  positions: Map<Int, Size>,
  blank: Chronology,
  clash: [Statement],
  ids: [Int],
) {
  require is_blank(blank, positions.size)
  require are_positions(positions, survey) and is_minimal_clash(blank, clash)
  require every statement in clash { is_evidence(statement, survey, positions) }
  require every id: Int { ids.has(id) == has_id(clash, id) }
  claim is_contradiction(survey, ids)

  statements_carry_over(survey, positions, clash)
  prove every past: Past {
    every history: History {
      if agree(past, history, survey, clash) and bears_out_each(past, survey, ids, none) {
        all_true(clash, history)
      }
    }
  }

  prove not any past: Past { bears_out_each(past, survey, ids, none) }
  prove every at, skipped in clash {
    any past: Past { bears_out_each(past, survey, ids, skipped.id) }
  } by {
    prove can_hold_without(blank, clash, at)
    prove every past: Past {
      every history: History {
        if agree(past, history, survey, clash)
            and (every other, statement in clash {
              other == at or statement.fact.is_true_of(history)
            }) {
          bears_out_each(past, survey, ids, skipped.id)
        }
      }
    }
  }
}

proof fn no_side_is_taken(found: Analysis, blank: Chronology, evidence: [Statement]) {
  require is_blank(blank, found.positions.size)

  require is_all_evidence(evidence, found.survey, found.positions)
  require every statement in evidence {
    if blank.admits(statement.fact) { can_join(blank, found.trusted, statement) }
  }

  claim found.takes_no_side()

  // No observation that a survey takes can contradict itself.
  prove every statement in evidence { blank.admits(statement.fact) }

  pasts_are_histories(found)
}

proof fn contradictions_are_left_open(
  found: Analysis,
  blank: Chronology,
  clashes: [List<Statement>],
) {
  require is_blank(blank, found.positions.size) and name_each(found.contradictions, clashes)
  require every clash in clashes {
    leaves_open(blank, found.trusted, clash)
      and every statement in clash { is_evidence(statement, found.survey, found.positions) }
  }

  claim every at, ids in found.contradictions {
    every wrong in ids {
      any past: Past {
        found.allows(past) and bears_out_each(past, found.survey, ids, wrong)
      }
    }
  } by {
    clash_is_left_open(found, blank, clashes[at], ids)
  }
}

proof fn clash_is_left_open(found: Analysis, blank: Chronology, clash: [Statement], ids: [Int]) {
  require is_blank(blank, found.positions.size) and leaves_open(blank, found.trusted, clash)
  require every statement in clash { is_evidence(statement, found.survey, found.positions) }
  require every id: Int { ids.has(id) == has_id(clash, id) }
  claim every wrong in ids {
    any past: Past {
      found.allows(past) and bears_out_each(past, found.survey, ids, wrong)
    }
  }

  prove every at, wrong in clash {
    every history: History {
      if found.known.allows(history)
          and (every other, statement in clash {
            other == at or statement.fact.is_true_of(history)
          }) {
        any past: Past {
          found.allows(past) and bears_out_each(past, found.survey, ids, wrong.id)
        }
      }
    }
  } by {
    spec past = as_past(history, found.positions)
    are_allowed_alike(found, past, history)
  }
}
