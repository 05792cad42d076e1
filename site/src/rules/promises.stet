part of analysis

// The words that the claims in analysis.stet use. None of this runs.

// An observation counts unless it's set aside or in a contradiction.
pub spec fn Analysis.counts(self, id: Int) -> Bool {
  @survey.observations.get(id) is some(observation)
    and not observation.is_set_aside
    and not is_in_any(@contradictions, id)
}

spec fn is_in_any(contradictions: [List<Int>], id: Int) -> Bool {
  any clash in contradictions { clash.has(id) }
}

// Whether things could have happened this way, going by the observations that count.
pub spec fn Analysis.allows(self, past: Past) -> Bool {
  covers(past, @survey) and every id, observation in @survey.observations {
    if @counts(id) { bears_out(past, observation.finding) }
  }
}

pub spec fn Analysis.is_surely_before(self, number: Int, other: Int) -> Bool {
  every past: Past {
    if @allows(past) { came_before(past, number, other) }
  }
}

pub spec fn Analysis.are_surely_together(self, number: Int, other: Int) -> Bool {
  every past: Past {
    if @allows(past) { came_together(past, number, other) }
  }
}

pub spec fn Analysis.may_be_before(self, number: Int, other: Int) -> Bool {
  any past: Past { @allows(past) and came_before(past, number, other) }
}

// Nothing that's concluded rules out any one observation, even if that's in a contradiction.
pub spec fn Analysis.takes_no_side(self) -> Bool {
  every _, observation in @survey.observations {
    observation.is_set_aside
      or any past: Past { @allows(past) and bears_out(past, observation.finding) }
  }
}

// Whichever observation of a contradiction is the wrong one, nothing that's concluded rules out
// the rest of them.
pub spec fn Analysis.leaves_each_contradiction_open(self) -> Bool {
  every ids in @contradictions {
    every wrong in ids {
      any past: Past { @allows(past) and bears_out_each(past, @survey, ids, wrong) }
    }
  }
}

pub spec fn Analysis.has_true_standings(self) -> Bool {
  (every id, _ in @standings { @survey.observations.has(id) })
    and every id, observation in @survey.observations {
      @standings.get(id) is some(standing) and match standing {
        :in_use => @counts(id)
        :implied => @counts(id) and observation.finding is :link(_)
        :disputed => is_in_any(@contradictions, id) and not observation.is_set_aside
        :set_aside => observation.is_set_aside
      }
    }
}

pub spec fn Analysis.calls_implied(self, ids: Set<Int>) -> Bool {
  every id: Int { (@standings.get(id) == :implied) == ids.has(id) }
}

pub spec fn Analysis.ids_in_use(self) -> [Int] {
  @standings.keys().filter(id => @standings.get(id) == :in_use)
}

// The rule for hiding links. The undisputed links in `drawn` give the same order as those in `all`
// do, and each of them could be false while the others are true.
pub spec fn Analysis.are_just_enough(self, drawn: [Int], all: [Int]) -> Bool {
  (every past: Past {
    @fits_links(past, drawn, none) == @fits_links(past, all, none)
  })
    and every id in drawn {
      if @is_undisputed_link(id) {
        any past: Past {
          @fits_links(past, drawn, id) and not @fits_links(past, drawn, none)
        }
      }
    }
}

// As far as undisputed links go, `rest` is what `all` has without those that are `hidden`.
pub spec fn Analysis.leaves_out(self, rest: [Int], all: [Int], hidden: Set<Int>) -> Bool {
  every id: Int {
    if @is_undisputed_link(id) { rest.has(id) == (all.has(id) and not hidden.has(id)) }
  }
}

pub spec fn Analysis.is_undisputed_link(self, id: Int) -> Bool {
  @counts(id) and @survey.observations.get(id)?.finding is some(:link(_))
}

spec fn Analysis.fits_links(self, past: Past, ids: [Int], skipped: Int?) -> Bool {
  covers(past, @survey) and every id, observation in @survey.observations {
    if ids.has(id) and @is_undisputed_link(id) and id != skipped {
      bears_out(past, observation.finding)
    }
  }
}

// The undisputed links, in their order of entry. Nothing else has a say in which are implied.
pub spec fn Analysis.trusted_links(self) -> [Statement] { links_among(@trusted, @work_count) }

pub spec fn Analysis.has_links_of(self, other: Analysis) -> Bool {
  @work_count == other.work_count and @trusted_links() == other.trusted_links()
}

// Wherever in its range of phases a work is put, it's below all the works that are later.
pub spec fn Analysis.has_places_in_order(self) -> Bool {
  every work, place in @places {
    1 <= place.first <= place.last and every other, other_place in @places {
      (if @is_surely_before(work, other) { place.last < other_place.first })
        and if @are_surely_together(work, other) { place == other_place }
    }
  }
}

// Each range of phases goes down to just above an earlier work, or else to the first phase. It goes
// up to just below a later work, or else to the newest phase.
pub spec fn Analysis.has_tight_places(self) -> Bool {
  every work, place in @places {
    (place.first == 1 or any other, below in @places {
      below.first == place.first - 1 and @is_surely_before(other, work)
    })
      and (any _, above in @places { place.last <= above.first })
      and ((every _, other in @places { other.first <= place.last })
        or any other, above in @places {
          above.first == place.last + 1 and @is_surely_before(work, other)
        })
  }
}
