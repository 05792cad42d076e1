part of analysis

// What `essential_links` proves of statements is true of their observations.

spec fn are_essential(needed: [Statement], links: [Statement], count: Size) -> Bool {
  (every link in needed { links.has(link) })
    and (every at in 0..needed.size { is_needed(count, needed, at) })
    and every history: History {
      if history.size == count and all_true(needed, history) { all_true(links, history) }
    }
}

spec fn links_with(ids: [Int], trusted: [Statement], count: Size) -> [Statement] {
  links_among(trusted, count).filter(it => ids.has(it.id))
}

// `hidden` has the ids of the links that `needed_links` passes over.
spec fn are_left_over(hidden: Set<Int>, links: [Statement], count: Size) -> Bool {
  links.all(it => is_link(it.fact, count))
    and needed_links(count, links) is some(needed)
    and every id: Int {
      hidden.has(id) == (has_id(links, id) and not has_id(needed, id))
    }
}

// No link can tell whether a history goes on past the works.
proof fn ignore_the_rest(links: [Statement], history: [Time], count: Size) {
  require count <= history.size and every link in links { link.fact.is_among(count) }
  claim every link in links {
    link.fact.is_true_of(history[..count]) == link.fact.is_true_of(history)
  }
}

// Makes up times for the photographs.
fn padded(history: [Time], known: Chronology) -> History {
  claim never panics

  List.filled_by(known.size(), at => history.get(at) else Time { year: 0, turn: 0 })
}

proof fn links_can_hold(trusted: [Statement], links: [Statement], count: Size) {
  require any history: History { history.size >= count and all_true(trusted, history) }
  require every link in links { trusted.has(link) and link.fact.is_among(count) }
  claim any history: History { history.size == count and all_true(links, history) }

  prove every whole: History {
    if whole.size >= count and all_true(trusted, whole) {
      any history: History { history.size == count and all_true(links, history) }
    }
  } by {
    prove all_true(links, whole[..count])
  }
}

proof fn stay_essential(needed: [Statement], links: [Statement], count: Size, known: Chronology) {
  require count <= known.size() and every link in links { link.fact.is_among(count) }
  require are_essential(needed, links, count)
  claim are_essential(needed, links, known.size())

  prove every history: History {
    if history.size == known.size() and all_true(needed, history) { all_true(links, history) }
  } by {
    ignore_the_rest(links, history, count)
  }

  prove every at in 0..needed.size {
    every history: History {
      if history.size == count
          and (every other, it in needed { it.fact.is_true_of(history) == (other != at) }) {
        is_needed(known.size(), needed, at)
      }
    }
  } by {
    prove every other, it in needed { it.fact.is_true_of(padded(history, known)) == (other != at) }
  }
}

spec fn standing_of(id: Int, survey: Survey, trusted: [Statement], implied: Set<Int>) -> Standing? {
  if has_id(trusted, id) {
    return if implied.has(id) { :implied } else { :in_use }
  }

  if (try survey.observations.get(id)).is_set_aside { :set_aside } else { :disputed }
}

proof fn sightings_are_not_links(found: Analysis) {
  claim every it in found.trusted {
    is_link(it.fact, found.work_count) == (found.survey.observations[it.id].finding is :link(_))
  }
}

proof fn standings_are_true(found: Analysis, implied: Set<Int>) {
  spec all = found.survey.observations.keys()

  require are_left_over(implied, links_with(all, found.trusted, found.work_count), found.work_count)
  require every id: Int {
    found.standings.get(id) == standing_of(id, found.survey, found.trusted, implied)
  }

  claim found.has_true_standings() and found.calls_implied(implied)
  claim found.are_just_enough(found.ids_in_use(), all)

  sightings_are_not_links(found)
  prove found.calls_implied(implied)
  prove found.leaves_out(found.ids_in_use(), all, implied)
  hiding_is_exact(found, all, implied, found.ids_in_use())
}

proof fn hiding_is_exact(found: Analysis, all: [Int], hidden: Set<Int>, rest: [Int]) {
  spec links = links_with(all, found.trusted, found.work_count)

  require are_left_over(hidden, links, found.work_count) and found.leaves_out(rest, all, hidden)

  claim found.are_just_enough(rest, all)

  spec needed = needed_links(found.work_count, links) else never
  sightings_are_not_links(found)
  prove every link in links {
    found.trusted.has(link) and link.fact.is_among(found.work_count)
  }

  prove every id: Int {
    has_id(links, id) == (all.has(id) and found.is_undisputed_link(id))
  }

  prove every id: Int {
    has_id(needed, id) == (rest.has(id) and found.is_undisputed_link(id))
  }

  stay_essential(needed, links, found.work_count, found.known)
  statements_carry_over(found.survey, found.positions, found.trusted)
  prove every link in needed { found.trusted.has(link) }
  prove every past: Past {
    every history: History {
      if agree(past, history, found.survey, found.trusted) {
        found.fits_links(past, rest, none) == all_true(needed, history)
          and found.fits_links(past, all, none) == all_true(links, history)
      }
    }
  }

  prove every at, link in needed {
    any past: Past {
      found.fits_links(past, rest, link.id) and not found.fits_links(past, rest, none)
    }
  } by {
    prove is_needed(found.known.size(), needed, at)
    prove every past: Past {
      every history: History {
        if agree(past, history, found.survey, found.trusted)
            and (every other, it in needed { it.fact.is_true_of(history) == (other != at) }) {
          found.fits_links(past, rest, link.id) and not found.fits_links(past, rest, none)
        }
      }
    }
  }
}
