part of survey

// Changes to the observations.

pub type Refusal = makes_no_sense | already_recorded | already_set_aside

// An observation is taken even if it contradicts others, since it may be they that are wrong.
// Returns its id.
pub fn Survey.observe(edit self, finding: Finding, source: Str = "") -> ignorable Int {
  claim never panics
  claim succeeds
    == (finding.makes_sense(old @works, old @photographs) and every _, other in old @observations {
      not Observation { finding, source }.repeats(other)
    })

  claim if fails { identical(self, old self) }
  claim if succeeds {
    not (old @observations).has(result)
      and @observations.get(result) == Observation { finding, source }
      and agree_except(@observations, old @observations, result)
  }

  claim identical(self, Survey {
    ..old self,
    observations: @observations,
    last_observation: @last_observation,
  })

  claim finding is :link(_) or @adds_no_link_to(old self)

  observation = Observation { finding, source }
  id = free_number(@observations.keys(), @last_observation)
  @check(id, observation)
  @last_observation = max(@last_observation, id)
  @observations[id] = observation
  prove @observations.keys() == (old @observations).keys() + [id]
  proof keeps_links(old self, self, (old @observations).keys())
  id
}

// A corrected observation keeps its id, and stays set aside if it was.
pub fn Survey.correct(edit self, id: Int, finding: Finding, source: Str) {
  claim succeeds
    == ((old @observations).has(id)
      and finding.makes_sense(old @works, old @photographs)
      and every other_id, other in old @observations {
        other_id == id or not Observation { finding, source }.repeats(other)
      })

  claim if fails { identical(self, old self) }
  claim if succeeds and (old @observations).get(id) is some(was) {
    @observations.get(id) == Observation { ..was, finding, source }
  }

  claim changes_only_observation(old self, self, id)

  before = @observations.get(id) else fail Refusal.makes_no_sense
  observation = Observation { ..before, finding, source }
  @check(id, observation)
  @observations[id] = observation
}

fn Survey.check(self, id: Int, observation: Observation) {
  if not observation.finding.makes_sense(@works, @photographs) { fail Refusal.makes_no_sense }
  for other_id, other in @observations {
    if other_id != id and observation.repeats(other) {
      fail if other.is_set_aside { Refusal.already_set_aside } else { Refusal.already_recorded }
    }
  }
}

pub fn Survey.set_aside(edit self, id: Int, is_set_aside: Bool) {
  claim succeeds == (old @observations).has(id)
  claim @observations.get(id)
    == (old @observations).get(id).map(was => Observation { ..was, is_set_aside })
  claim changes_only_observation(old self, self, id)

  edit observation = @observations.get(id) else fail Gone {}
  observation.is_set_aside = is_set_aside
}

pub fn Survey.remove_observation(edit self, id: Int) {
  claim not @observations.has(id) and changes_only_observation(old self, self, id)

  @observations.retain((other, _) => other != id)
}

// Adds, changes or removes the work's sighting. One that's changed keeps its id and its source, and
// is put back in use, since it no longer says what was set aside.
pub fn Survey.give_answer(edit self, work: Int, answer: Answer, photograph: Int) {
  claim succeeds == ((old @works).has(work) and (old @photographs).has(photograph))
  claim if succeeds { @answer(work, photograph) == answer }
  claim if fails or (old self).answer(work, photograph) == answer { identical(self, old self) }
  claim every id, observation in old @observations {
    observation.finding.sights(work, photograph) or @observations.get(id) == observation
  }

  claim every id, observation in @observations {
    (old @observations).get(id) == observation
      or (observation.finding.sights(work, photograph) and not observation.is_set_aside)
  }

  claim identical(self, Survey {
    ..old self,
    observations: @observations,
    last_observation: @last_observation,
  })

  claim if (old self).answer(work, photograph) == :cant_tell { @adds_no_link_to(old self) }

  finding = sighting(work, answer == :there, photograph)
  if not finding.makes_sense(@works, @photographs) { fail Refusal.makes_no_sense }
  if answer == @answer(work, photograph) { return }
  match @find_sighting(work, photograph) {
    none => @observe(finding)
    some(id) if answer == :cant_tell => @remove_observation(id)
    some(id) => @observations[id] = Observation { finding, source: @observations[id].source }
  }
}

// A second source may say the same thing, but a photograph says only one thing of each work.
fn Observation.repeats(self, other: Observation) -> Bool {
  claim result
    == ((@finding == other.finding and @source == other.source)
      or (@finding is :sighting(a)
        and other.finding is :sighting(b)
        and a.work == b.work
        and a.photograph == b.photograph))

  match @finding {
    :link(_) | :dating(_) => @finding == other.finding and @source == other.source
    :sighting(it) => other.finding.sights(it.work, it.photograph)
  }
}
