// What a survey's observations mean, in the terms of the survey itself. The claims in analysis.stet
// are put in these terms. They know nothing of positions or facts, so that a slip in translating to
// those can't be on both sides of a claim.
import ./facts { Time }
import ./survey { Finding, Survey }

// One way that things might have happened, with a time for the number of each work and photograph.
pub type Past = Map<Int, Time>

pub spec fn covers(past: Past, survey: Survey) -> Bool {
  (every number, _ in survey.works { past.has(number) })
    and every number, _ in survey.photographs { past.has(number) }
}

pub spec fn came_before(past: Past, number: Int, other: Int) -> Bool {
  past.get(number) is some(a)
    and past.get(other) is some(b)
    and (a.year < b.year or (a.year == b.year and a.turn < b.turn))
}

pub spec fn came_together(past: Past, number: Int, other: Int) -> Bool {
  past.has(number) and past.get(number) == past.get(other)
}

pub spec fn came_in(past: Past, number: Int, year: Int) -> Bool {
  past.get(number) is some(time) and time.year == year
}

pub spec fn bears_out(past: Past, finding: Finding) -> Bool {
  match finding {
    :link(link) => match link.contact {
      :overlies | :cuts => came_before(past, link.object, link.subject)
      :built_with => came_together(past, link.subject, link.object)
    }
    :dating(dating) => past.get(dating.subject) is some(time)
      and (if dating.years.from is some(first) { first <= time.year } else { true })
      and (if dating.years.to is some(last) { time.year <= last } else { true })
    :sighting(sighting) => if sighting.is_there {
      came_before(past, sighting.work, sighting.photograph)
    } else {
      came_before(past, sighting.photograph, sighting.work)
    }
  }
}

// Whether the observations that have these ids are all true of the past, apart from any one that's
// `skipped`.
pub spec fn bears_out_each(past: Past, survey: Survey, ids: [Int], skipped: Int?) -> Bool {
  covers(past, survey) and every id, observation in survey.observations {
    if ids.has(id) and id != skipped { bears_out(past, observation.finding) }
  }
}

// They can't all be true, and none is a bystander: without any one of them, the rest could be.
pub spec fn is_contradiction(survey: Survey, ids: [Int]) -> Bool {
  (every id in ids {
    survey.observations.get(id) is some(it) and not it.is_set_aside
  })
    and (not any past: Past { bears_out_each(past, survey, ids, none) })
    and every id in ids {
      any past: Past { bears_out_each(past, survey, ids, id) }
    }
}

// Whether all of the observations could be true, apart from those that are set aside.
pub spec fn is_sound(survey: Survey) -> Bool {
  any past: Past { bears_out_all(past, survey) }
}

pub spec fn bears_out_all(past: Past, survey: Survey) -> Bool {
  covers(past, survey) and every _, observation in survey.observations {
    observation.is_set_aside or bears_out(past, observation.finding)
  }
}

// Whether they could be, if this one were set aside too.
pub spec fn is_sound_without(survey: Survey, skipped: Int) -> Bool {
  any past: Past {
    covers(past, survey) and every id, observation in survey.observations {
      id == skipped or observation.is_set_aside or bears_out(past, observation.finding)
    }
  }
}

// Whether any observation that isn't set aside is about this work or photograph.
pub spec fn has_evidence(survey: Survey, number: Int) -> Bool {
  any _, observation in survey.observations {
    not observation.is_set_aside and match observation.finding {
      :link(link) => link.subject == number or link.object == number
      :dating(dating) => dating.subject == number
      :sighting(sighting) => sighting.work == number or sighting.photograph == number
    }
  }
}
