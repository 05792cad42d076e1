part of analysis

// What's proved of phases is true of the places that the page shows.

// It knows all that `known` does, and nothing more that isn't in the evidence.
spec fn extends(arranged: Chronology, known: Chronology, evidence: [Statement]) -> Bool {
  arranged.size() == known.size() and every history: History {
    if arranged.allows(history) {
      known.allows(history)
    } else {
      not (known.allows(history) and all_true(evidence, history))
    }
  }
}

spec fn is_ordered(
  known: Chronology,
  positions: Map<Int, Size>,
  work: Int,
  other: Int,
  order: Order,
) -> Bool {
  positions.get(work) is some(a)
    and positions.get(other) is some(b)
    and a < known.size()
    and b < known.size()
    and compare(known, a, b) == order
}

spec fn keep_order(places: Map<Int, Place>, positions: Map<Int, Size>, known: Chronology) -> Bool {
  every work, place in places {
    1 <= place.first <= place.last and every other, other_place in places {
      (if is_ordered(known, positions, work, other, :earlier) { place.last < other_place.first })
        and if is_ordered(known, positions, work, other, :together) { place == other_place }
    }
  }
}

spec fn are_tight(places: Map<Int, Place>, positions: Map<Int, Size>, known: Chronology) -> Bool {
  every work, place in places {
    (place.first == 1 or any other, below in places {
      below.first == place.first - 1 and is_ordered(known, positions, other, work, :earlier)
    })
      and (any _, above in places { place.last <= above.first })
      and ((every _, other in places { other.first <= place.last }) or any other, above in places {
        above.first == place.last + 1 and is_ordered(known, positions, work, other, :earlier)
      })
  }
}

spec fn leaves_lone_works(known: Chronology, survey: Survey, positions: Map<Int, Size>) -> Bool {
  every work, _ in survey.works {
    every other, _ in survey.works {
      if work != other and not has_evidence(survey, work) {
        is_ordered(known, positions, work, other, :unordered)
      }
    }
  }
}

spec fn is_place_of(place: Place, known: Chronology, phases: [Int], work: Size) -> Bool {
  phases.size == known.size()
    and work < phases.size
    and place.first == phases[work] + 1
    and has_room(known, phases, work, place.last - 1)
    and not has_room(known, phases, work, place.last)
}

proof fn places_follow_phases(
  places: Map<Int, Place>,
  survey: Survey,
  positions: Map<Int, Size>,
  known: Chronology,
  phases: [Int],
) {
  require are_positions(positions, survey)
    and known.size() == survey.works.size
    and phases.size == known.size()
  require every a in 0..phases.size {
    phases[a] >= 0 and rests_on_another(known, phases, a, phases[a]) and every b in 0..phases.size {
      (if compare(known, a, b) == :earlier { phases[a] < phases[b] })
        and if compare(known, a, b) == :together { phases[a] == phases[b] }
    }
  }

  require every work: Int {
    places.has(work) == (survey.works.has(work) and has_evidence(survey, work))
  }

  require every work, place in places {
    positions.get(work) is some(at) and is_place_of(place, known, phases, at)
  }

  claim keep_order(places, positions, known)
  claim if leaves_lone_works(known, survey, positions) { are_tight(places, positions, known) }

  works_come_first(survey, positions)
  prove every a in 0..phases.size {
    every b in 0..phases.size {
      every c in 0..phases.size {
        if compare(known, a, b) == :together { compare(known, a, c) == compare(known, b, c) }
      }
    }
  }

  if leaves_lone_works(known, survey, positions) {
    prove every a in 0..phases.size {
      every b in 0..phases.size {
        if compare(known, a, b) == :earlier {
          places.has(survey.works.keys()[a]) and places.has(survey.works.keys()[b])
        }
      }
    }

    prove every a in 0..phases.size { phases[a] == 0 or places.has(survey.works.keys()[a]) }
    prove every work, _ in places {
      every a in 0..phases.size {
        if compare(known, a, positions[work]) == :earlier {
          any other, below in places {
            below.first == phases[a] + 1 and is_ordered(known, positions, other, work, :earlier)
          }
        }
      }
    } by {
      other = survey.works.keys()[a]
      prove places[other].first == phases[a] + 1
        and is_ordered(known, positions, other, work, :earlier)
    }

    prove every work, _ in places {
      every a in 0..phases.size {
        if compare(known, positions[work], a) == :earlier {
          any other, above in places {
            above.first == phases[a] + 1 and is_ordered(known, positions, work, other, :earlier)
          }
        }
      }
    } by {
      other = survey.works.keys()[a]
      prove places[other].first == phases[a] + 1
        and is_ordered(known, positions, work, other, :earlier)
    }
  }
}

// A work or a photograph that has no evidence can be moved to either side of any other.
proof fn lone_works_are_unordered(found: Analysis) {
  claim every number, _ in found.positions {
    every other, _ in found.positions {
      if number != other and not has_evidence(found.survey, number) {
        is_ordered(found.known, found.positions, number, other, :unordered)
      }
    }
  } by {
    (a, b) = (found.positions[number], found.positions[other])
    span = found.known.spans[b]
    year = span.from else (span.to else 1000)
    spans_are_exact(found.known, b, year)
    orders_are_exact(found.known, a, b)
    prove every history: History {
      if found.known.allows(history) and history[b].year == year {
        compare(found.known, a, b) == :unordered
      }
    } by {
      prove all_true(found.trusted, with_year(history, a, year - 1))
      prove all_true(found.trusted, with_year(history, a, year + 1))
      prove found.known.allows(with_year(history, a, year - 1))
      prove found.known.allows(with_year(history, a, year + 1))
    }
  }
}

fn with_year(history: [Time], moved: Size, year: Int) -> History {
  claim never panics

  List.filled_by(history.size, work => if work == moved {
    Time { year, turn: 0 }
  } else {
    history[work]
  })
}

proof fn places_are_right(
  found: Analysis,
  evidence: [Statement],
  whole: Chronology,
  arranged: Chronology,
) {
  require is_all_evidence(evidence, found.survey, found.positions)
    and extends(whole, found.known, evidence)
  require arranged.size() == found.work_count <= whole.size()
  require every fact: Fact {
    if fact.is_among(arranged.size()) { arranged.admits(fact) == whole.admits(fact) }
  }

  require every work: Int {
    found.places.has(work) == (found.survey.works.has(work) and has_evidence(found.survey, work))
  }

  require keep_order(found.places, found.positions, arranged)
  require if leaves_lone_works(arranged, found.survey, found.positions) {
    are_tight(found.places, found.positions, arranged)
  }

  claim found.has_places_in_order()
  claim if found.contradictions.is_empty() { found.has_tight_places() }

  works_come_first(found.survey, found.positions)
  prove every a in 0..arranged.size() {
    every b in 0..arranged.size() { compare(arranged, a, b) == compare(whole, a, b) }
  }

  prove every work, _ in found.survey.works {
    every other, _ in found.survey.works {
      (if found.is_surely_before(work, other) {
        is_ordered(arranged, found.positions, work, other, :earlier)
      })
        and if found.are_surely_together(work, other) {
          is_ordered(arranged, found.positions, work, other, :together)
        }
    }
  } by {
    order_is_exact(found, work, other)
    orders_are_exact(found.known, found.positions[work], found.positions[other])
    orders_are_exact(whole, found.positions[work], found.positions[other])
  }

  if found.contradictions.is_empty() {
    prove every statement in evidence { found.trusted.has(statement) }
    prove every history: History { whole.allows(history) == found.known.allows(history) }
    prove every work, a in found.positions {
      every other, b in found.positions {
        compare(whole, a, b) == compare(found.known, a, b)
          and (compare(whole, a, b) == :earlier) == found.is_surely_before(work, other)
      }
    } by {
      order_is_exact(found, work, other)
      orders_are_exact(found.known, a, b)
      orders_are_exact(whole, a, b)
    }

    prove every work: Int {
      every other: Int {
        if is_ordered(arranged, found.positions, work, other, :earlier) {
          found.is_surely_before(work, other)
        }
      }
    }

    lone_works_are_unordered(found)
    prove leaves_lone_works(arranged, found.survey, found.positions)
  }
}
