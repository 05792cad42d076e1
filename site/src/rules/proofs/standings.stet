part of analysis

// What `essential_links` proves of statements is true of their observations.

spec fn are_essential(drawn: [Statement], links: [Statement], count: Size) -> Bool {
  (every link in drawn { links.has(link) })
    and (every at in 0..drawn.size { is_needed(count, drawn, at) })
    and every history: History {
      if history.size == count and all_true(drawn, history) { all_true(links, history) }
    }
}

// No link can tell whether a history goes on past the works.
proof fn ignore_the_rest(links: [Statement], history: [Time], count: Size) {
  require count <= history.size and every link in links { link.fact.is_among(count) }
  claim every link in links {
    link.fact.is_true_of(history[..count]) == link.fact.is_true_of(history)
  }
}

// Makes up times for the photographs.
fn padded(history: [Time], known: Chronology) -> History {
  claim never panics

  List.filled_by(known.size(), at => history.get(at) else Time { year: 0, turn: 0 })
}

proof fn links_can_hold(blank: Chronology, trusted: [Statement], links: [Statement], count: Size) {
  require can_hold(blank, trusted) and count <= blank.size()
  require every link in links { trusted.has(link) and link.fact.is_among(count) }
  claim any history: History { history.size == count and all_true(links, history) }

  prove every whole: History {
    if whole.size >= count and all_true(trusted, whole) {
      any history: History { history.size == count and all_true(links, history) }
    }
  } by {
    prove all_true(links, whole[..count])
  }
}

proof fn stay_essential(drawn: [Statement], links: [Statement], count: Size, known: Chronology) {
  require count <= known.size() and every link in links { link.fact.is_among(count) }
  require are_essential(drawn, links, count)
  claim are_essential(drawn, links, known.size())

  prove every history: History {
    if history.size == known.size() and all_true(drawn, history) { all_true(links, history) }
  } by {
    ignore_the_rest(links, history, count)
  }

  prove every at in 0..drawn.size {
    every history: History {
      if history.size == count
          and (every other, it in drawn { it.fact.is_true_of(history) == (other != at) }) {
        is_needed(known.size(), drawn, at)
      }
    }
  } by {
    prove every other, it in drawn { it.fact.is_true_of(padded(history, known)) == (other != at) }
  }
}

spec fn standing_of(
  id: Int,
  survey: Survey,
  trusted: [Statement],
  drawn: [Statement],
) -> Standing? {
  if has_id(drawn, id) { return :in_use }
  if any it in trusted { it.id == id and is_link(it.fact, survey.works.size) } { return :implied }
  if has_id(trusted, id) { return :in_use }
  if (try survey.observations.get(id)).is_set_aside { :set_aside } else { :disputed }
}

spec fn Analysis.stands_on(self, drawn: [Statement]) -> Bool {
  are_essential(drawn, @trusted.filter(it => is_link(it.fact, @work_count)), @work_count)
    and every id: Int {
      @standings.get(id) == standing_of(id, @survey, @trusted, drawn)
    }
}

proof fn sightings_are_not_links(found: Analysis) {
  claim every it in found.trusted {
    is_link(it.fact, found.work_count) == (found.survey.observations[it.id].finding is :link(_))
  }
}

proof fn standings_are_true(found: Analysis, drawn: [Statement]) {
  require found.stands_on(drawn)
  claim found.has_true_standings()

  sightings_are_not_links(found)
}

proof fn hiding_is_exact(found: Analysis, drawn: [Statement]) {
  require found.stands_on(drawn)
  claim found.hides_only_implied_links()
  claim found.hides_every_implied_link()
  claim every id: Int { found.draws(id) == has_id(drawn, id) }

  spec links = found.trusted.filter(it => is_link(it.fact, found.work_count))
  stay_essential(drawn, links, found.work_count, found.known)
  sightings_are_not_links(found)
  prove every link in drawn { found.trusted.has(link) }
  prove every id: Int { found.draws(id) == has_id(drawn, id) }

  statements_carry_over(found.survey, found.positions, found.trusted)
  prove every past: Past {
    every history: History {
      if agree(past, history, found.survey, found.trusted) and found.fits_drawn_links(past, none) {
        all_true(drawn, history)
      }
    }
  }

  prove every at, link in drawn {
    any past: Past {
      found.fits_drawn_links(past, link.id)
        and not bears_out(past, found.survey.observations[link.id].finding)
    }
  } by {
    prove is_needed(found.known.size(), drawn, at)
    prove every past: Past {
      every history: History {
        if agree(past, history, found.survey, found.trusted)
            and (every other, it in drawn { it.fact.is_true_of(history) == (other != at) }) {
          found.fits_drawn_links(past, link.id)
            and not bears_out(past, found.survey.observations[link.id].finding)
        }
      }
    }
  }
}

proof fn some_links_can_hold(found: Analysis, links: [Statement]) {
  require every link in links {
    found.trusted.has(link) and link.fact.is_among(found.work_count)
  }

  claim any history: History {
    history.size == found.work_count and all_true(links, history)
  }

  chronology.has_a_history(found.known)
  links_can_hold(found.known, found.trusted, links, found.work_count)
}

// The same for a view that has only some of the links.
proof fn rest_are_just_enough(
  found: Analysis,
  all: [Int],
  links: [Statement],
  drawn: [Statement],
  rest: [Int],
) {
  require every link in links {
    found.trusted.has(link) and link.fact.is_among(found.work_count)
  }

  require are_essential(drawn, links, found.work_count)
  require every id: Int {
    has_id(links, id) == (all.has(id) and found.is_undisputed_link(id))
  }

  require every id: Int {
    has_id(drawn, id) == (rest.has(id) and found.is_undisputed_link(id))
  }

  claim found.are_just_enough(rest, all)

  stay_essential(drawn, links, found.work_count, found.known)
  statements_carry_over(found.survey, found.positions, found.trusted)
  prove every link in drawn { found.trusted.has(link) }
  prove every past: Past {
    every history: History {
      if agree(past, history, found.survey, found.trusted) {
        found.fits_links(past, rest, none) == all_true(drawn, history)
          and found.fits_links(past, all, none) == all_true(links, history)
      }
    }
  }

  prove every at, link in drawn {
    any past: Past {
      found.fits_links(past, rest, link.id) and not found.fits_links(past, rest, none)
    }
  } by {
    prove is_needed(found.known.size(), drawn, at)
    prove every past: Past {
      every history: History {
        if agree(past, history, found.survey, found.trusted)
            and (every other, it in drawn { it.fact.is_true_of(history) == (other != at) }) {
          found.fits_links(past, rest, link.id) and not found.fits_links(past, rest, none)
        }
      }
    }
  }
}
