part of layout

// More of what's proved of the lines that `lay_out` returns, and the words that its claims use.
// None of this runs.

spec fn is_in_view(id: Int, survey: Survey, kept: Set<Int>) -> Bool {
  survey.observations.get(id) is some(observation)
    and not observation.is_set_aside
    and observation.finding is :link(link)
    and kept.has(link.subject)
    and kept.has(link.object)
}

spec fn Layout.wire_ids(self) -> [Int] { @wires.map(wire => wire.id) }

// A link is left out only if one of its boxes is, or it's set aside, or it's implied and those
// aren't wanted.
spec fn Layout.has_lines_for(self, survey: Survey, kept: Set<Int>, shows_implied: Bool) -> Bool {
  every id: Int {
    @wire_ids().has(id)
      == (is_in_view(id, survey, kept) and (shows_implied or not @implied.has(id)))
  }
}

// The same links have lines, wherever those run, and the same ones are implied.
spec fn Layout.has_lines_of(self, other: Layout) -> Bool {
  @implied == other.implied and every id: Int { @wire_ids().has(id) == other.wire_ids().has(id) }
}

spec fn keeps_every_work(kept: Set<Int>, survey: Survey) -> Bool {
  every work, _ in survey.works { kept.has(work) }
}

// While nothing is contradicted, adding a photograph changes neither which links have lines, in any
// view, nor which the switch offers.
pub proof fn photographs_change_no_line(
  was: Survey,
  now: Survey,
  kept: Set<Int>,
  shows_implied: Bool,
) {
  require now.adds_no_link_to(was) and is_sound(now)
  claim if lay_out(was, analyze(was), kept, shows_implied) returns before
      and lay_out(now, analyze(now), kept, shows_implied) returns after {
    after.has_lines_of(before)
  } by {
    analysis.photographs_only_narrow(was, now)
    if lay_out(was, analyze(was), kept, shows_implied) returns before
        and lay_out(now, analyze(now), kept, shows_implied) returns after {
      views_hide_alike(was, analyze(was), now, analyze(now), kept)
      same_choice_gives_same_lines(was, before, now, after, kept, shows_implied)
    }
  }
}
