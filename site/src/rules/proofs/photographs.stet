part of analysis

// Why more evidence that agrees takes nothing away.

proof fn stays_sound_with_less(was: Survey, now: Survey) {
  require now.adds_no_link_to(was) and is_sound(now)
  claim is_sound(was)
}

proof fn allows_fewer_pasts(before: Analysis, after: Analysis) {
  require after.survey.adds_no_link_to(before.survey) and after.contradictions.is_empty()
  claim every past: Past {
    if after.allows(past) { before.allows(past) }
  }
}

proof fn has_same_links(before: Analysis, after: Analysis) {
  require after.survey.adds_no_link_to(before.survey)

  spec were = links_among(before.trusted, before.work_count)
  spec are = links_among(after.trusted, after.work_count)

  require were.map(it => it.id) == are.map(it => it.id)

  claim were == are

  sightings_are_not_links(before)
  prove every work, _ in before.survey.works {
    before.positions.get(work) == after.positions.get(work)
  }

  prove every at in 0..were.size {
    were[at].id == are[at].id and before.trusted.has(were[at]) and after.trusted.has(are[at])
  }
}

proof fn calls_the_same_implied(before: Analysis, after: Analysis) {
  spec were = before.survey.observations.keys()
  spec are = after.survey.observations.keys()

  require after.survey.adds_no_link_to(before.survey) and after.has_links_of(before)
  require before.calls_implied(before.implied_among(were))
  require after.calls_implied(after.implied_among(are))

  claim every id: Int {
    (after.standings.get(id) == :implied) == (before.standings.get(id) == :implied)
  }

  same_links_hide_alike(before, were, after, are)
  prove every id: Int {
    before.implied_among(were).has(id) == after.implied_among(are).has(id)
  }
}
