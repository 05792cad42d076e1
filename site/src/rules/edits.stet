// Another tab may change the survey while someone is filling in a form. Its Undo, or a new survey,
// may even give a number to a different work. So a change has to say which survey it was meant for.
import ./survey { Finding, Observation, Survey, Work }

pub data Outdated {}

// Makes a change that was decided on while looking at `seen`, unless it touches something that's no
// longer as it was there.
pub fn change_as_seen<R: Owned, E>(
  edit survey: Survey,
  seen: Survey,
  make_change: pure fn(edit Survey) -> R fails E,
) -> R fails E | Outdated {
  claim if fails { identical(survey, old survey) }
  claim loses_nothing_unseen(seen, old survey, survey)
  claim mistakes_no_name(seen, old survey, survey)

  var changed = copy survey
  answer = make_change(edit changed)
  if not touches_only_what_was_seen(seen, survey, changed) { fail Outdated {} }
  survey = changed
  answer
}

// No words that the person hasn't seen are lost.
spec fn loses_nothing_unseen(seen: Survey, before: Survey, after: Survey) -> Bool {
  (every number, work in before.works {
    after.works.get(number) == work
      or (seen.works.get(number) is some(it) and it.name == work.name and it.note == work.note)
  })
    and (every number, photograph in before.photographs {
      after.photographs.get(number) == photograph or seen.photographs.get(number) == photograph
    })
    and every id, observation in before.observations {
      after.observations.get(id) == observation
        or (seen.observations.get(id) is some(it)
          and it.finding == observation.finding
          and it.source == observation.source)
    }
}

// Nothing is said of a work or a photograph whose number the person knew by another name.
spec fn mistakes_no_name(seen: Survey, before: Survey, after: Survey) -> Bool {
  every id, observation in after.observations {
    every number: Int {
      if before.observations.get(id) != observation and observation.finding.mentions(number) {
        if seen.has(number) and before.has(number) {
          seen.name_of(number) == before.name_of(number)
        }
      }
    }
  }
}

fn touches_only_what_was_seen(seen: Survey, before: Survey, after: Survey) -> Bool {
  // So someone who has one tab is never refused.
  claim if identical(seen, before) { result }
  claim if result { loses_nothing_unseen(seen, before, after) }
  claim if result { mistakes_no_name(seen, before, after) }

  keeps_description = after.title == before.title and after.arches == before.arches
  seen.title == before.title
    and (keeps_description or seen.arches == before.arches)
    and before.works.all(
      (number, it) => after.works.get(number) == it or has_work(seen, number, it)
    )
    and before.photographs.all(
      (number, it) => after.photographs.get(number) == it or seen.photographs.get(number) == it
    )
    and before.observations.all(
      (id, it) => after.observations.get(id) == it
        or (has_observation(seen, id, it) and is_about_same_things(it.finding, seen, before))
    )
    and after.observations.all(
      (id, it) => before.observations.get(id) == it
        or is_about_same_things(it.finding, seen, before)
    )
}

// A form leaves alone where a mark is and what's set aside, so those may differ.
fn has_work(seen: Survey, number: Int, work: Work) -> Bool {
  seen.works.get(number) is some(it) and Work { ..it, spot: work.spot } == work
}

fn has_observation(seen: Survey, id: Int, observation: Observation) -> Bool {
  seen.observations.get(id) is some(it)
    and Observation { ..it, is_set_aside: observation.is_set_aside } == observation
}

fn is_about_same_things(finding: Finding, seen: Survey, now: Survey) -> Bool {
  match finding {
    :link(link) => keeps_name(link.subject, seen, now) and keeps_name(link.object, seen, now)
    :dating(dating) => keeps_name(dating.subject, seen, now)
    :sighting(it) => keeps_name(it.work, seen, now) and keeps_name(it.photograph, seen, now)
  }
}

// A work that's new since `seen` is allowed, since an open form offers those too.
fn keeps_name(number: Int, seen: Survey, now: Survey) -> Bool {
  not (seen.has(number) and now.has(number)) or seen.name_of(number) == now.name_of(number)
}
