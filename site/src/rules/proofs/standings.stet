part of analysis

// What `essential_links` proves of statements is true of their observations.

spec fn are_essential(drawn: [Statement], links: [Statement], count: Size) -> Bool {
  (every link in drawn { links.has(link) })
    and (every at in 0..drawn.size { is_needed(count, drawn, at) })
    and every history: History {
      if history.size == count and all_true(drawn, history) { all_true(links, history) }
    }
}

spec fn standing_of(
  id: Int,
  survey: Survey,
  trusted: [Statement],
  drawn: [Statement],
) -> Standing? {
  if has_id(drawn, id) { return :in_use }
  if any it in trusted { it.id == id and is_link(it.fact, survey.works.size) } { return :implied }
  if has_id(trusted, id) { return :in_use }
  if (try survey.observations.get(id)).is_set_aside { :set_aside } else { :disputed }
}

spec fn Analysis.stands_on(self, drawn: [Statement]) -> Bool {
  are_essential(drawn, @trusted.filter(it => is_link(it.fact, @work_count)), @work_count)
    and every id: Int {
      @standings.get(id) == standing_of(id, @survey, @trusted, drawn)
    }
}

proof fn standings_are_true(found: Analysis, drawn: [Statement]) {
  require found.stands_on(drawn)
  claim found.has_true_standings()
}

proof fn hiding_is_exact(found: Analysis, drawn: [Statement]) {
  require found.stands_on(drawn)
  claim found.hides_only_implied_links()
  claim found.hides_every_implied_link()

  prove every id: Int { found.draws(id) == has_id(drawn, id) }

  statements_carry_over(found.survey, found.positions, found.trusted)
  prove every past: Past {
    every history: History {
      if agree(past, history, found.survey, found.trusted) and found.fits_drawn_links(past, none) {
        all_true(drawn, history)
      }
    }
  }

  prove every at, link in drawn {
    any past: Past {
      found.fits_drawn_links(past, link.id)
        and not bears_out(past, found.survey.observations[link.id].finding)
    }
  } by {
    prove is_needed(found.known.size(), drawn, at)
    prove every past: Past {
      every history: History {
        if agree(past, history, found.survey, found.trusted)
            and (every other, it in drawn { it.fact.is_true_of(history) == (other != at) }) {
          found.fits_drawn_links(past, link.id)
            and not bears_out(past, found.survey.observations[link.id].finding)
        }
      }
    }
  }
}
