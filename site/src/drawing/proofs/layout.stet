part of layout

// Which links a view hides depends only on its undisputed links. These lemmas apply that to the
// whole diagram, and to a survey before and after it gains a photograph.

proof fn whole_view_has_every_link(survey: Survey, found: Analysis, kept: Set<Int>, links: [Int]) {
  require every id: Int { links.has(id) == is_in_view(id, survey, kept) }
  claim if identical(found, analyze(survey)) and keeps_every_work(kept, survey) {
    found.calls_implied(found.implied_among(links))
      and every id: Int { links.has(id) == survey.has_link(id) }
  }

  if identical(found, analyze(survey)) and keeps_every_work(kept, survey) {
    prove every id: Int { links.has(id) == survey.has_link(id) }
    analysis.same_links_hide_alike(found, links, found, survey.observations.keys())
    prove every id: Int {
      found.implied_among(links).has(id) == found.implied_among(survey.observations.keys()).has(id)
    }
  }
}

proof fn views_hide_alike(
  was: Survey,
  before: Analysis,
  now: Survey,
  after: Analysis,
  kept: Set<Int>,
) {
  require now.adds_no_link_to(was) and after.has_links_of(before)

  spec were = links_in_view(was, kept).keys()
  spec are = links_in_view(now, kept).keys()
  claim every id: Int { is_in_view(id, now, kept) == is_in_view(id, was, kept) }
  claim after.implied_among(are) == before.implied_among(were)

  prove every id: Int { now.has_link(id) == was.has_link(id) }
  analysis.same_links_hide_alike(before, were, after, are)
}

proof fn same_choice_gives_same_lines(
  was: Survey,
  before: Layout,
  now: Survey,
  after: Layout,
  kept: Set<Int>,
  shows_implied: Bool,
) {
  require every id: Int { is_in_view(id, now, kept) == is_in_view(id, was, kept) }
  require before.has_lines_for(was, kept, shows_implied)
    and after.has_lines_for(now, kept, shows_implied)
  require after.implied == before.implied
  claim after.has_lines_of(before)
}
