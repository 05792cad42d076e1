part of survey

// The words that the claims on a survey's changes use. None of this runs.

// Nothing was added, lost or altered under any other key.
spec fn agree_except<V: Equal + Copy>(now: Map<Int, V>, was: Map<Int, V>, changed: Int) -> Bool {
  every other: Int { other == changed or now.get(other) == was.get(other) }
}

// It has all that the other survey has, and nothing more but photographs, sightings and dates.
pub spec fn Survey.adds_no_link_to(self, was: Survey) -> Bool {
  identical(@works, was.works)
    and (every number, _ in was.photographs { @photographs.has(number) })
    and (every id, observation in was.observations { @observations.get(id) == observation })
    and @link_ids() == was.link_ids()
}

// The links that aren't set aside, in the order of entry.
pub spec fn Survey.link_ids(self) -> [Int] { @observations.keys().filter(id => @has_link(id)) }

pub spec fn Survey.has_link(self, id: Int) -> Bool {
  @observations.get(id) is some(it) and it.finding is :link(_) and not it.is_set_aside
}

spec fn changes_only_work(was: Survey, now: Survey, number: Int) -> Bool {
  agree_except(now.works, was.works, number) and identical(now, Survey { ..was, works: now.works })
}

spec fn changes_only_observation(was: Survey, now: Survey, id: Int) -> Bool {
  agree_except(now.observations, was.observations, id)
    and identical(now, Survey { ..was, observations: now.observations })
}

// Observations are shown as sentences, which would be ambiguous if one name stood for two things.
pub spec fn Survey.is_well_named(self) -> Bool {
  not is_blank(@title)
    and (every number, work in @works { @is_free_name(work.name, number) })
    and every number, photograph in @photographs { @is_free_name(photograph.name, number) }
}

// One observation mustn't pass for two. A second source may say the same thing.
spec fn Survey.has_no_repeats(self) -> Bool {
  every id, a in @observations {
    every other_id, b in @observations {
      id == other_id or a.finding != b.finding or a.source != b.source
    }
  }
}

spec fn Survey.is_free_name(self, name: Str, owner: Int?) -> Bool {
  not is_blank(name)
    and (every number, work in @works {
      number == owner or unicode.name_key(work.name) != unicode.name_key(name)
    })
    and every number, photograph in @photographs {
      number == owner or unicode.name_key(photograph.name) != unicode.name_key(name)
    }
}
