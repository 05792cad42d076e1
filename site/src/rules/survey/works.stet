part of survey

// Changes to the viaduct's description, its works and its photographs.

pub fn Survey.describe(edit self, title: Str, arches: ArchCount) {
  claim fails == is_blank(title)
  claim identical(self, if fails { old self } else { Survey { ..old self, title, arches } })

  if is_blank(title) { fail NameRefusal.blank }
  (@title, @arches) = (title, arches)
}

// Returns the work's number.
pub fn Survey.add_work(edit self, take work: Work) -> ignorable Int {
  claim succeeds == (old self).is_free_name(old work.name, none)
  claim if fails { identical(self, old self) }
  claim if succeeds {
    not (old self).has(result)
      and @works.get(result) == old work
      and agree_except(@works, old @works, result)
  }

  claim identical(self, Survey { ..old self, works: @works, last_number: @last_number })

  @check_name(work.name, none)
  number = @take_number()
  @works[number] = work
  number
}

// The work keeps its mark, which another tab may have moved meanwhile.
pub fn Survey.change_work(edit self, number: Int, work: Work) {
  claim succeeds == ((old @works).has(number) and (old self).is_free_name(work.name, number))
  claim if fails { identical(self, old self) }
  claim if succeeds {
    @works.get(number) == Work { ..work, spot: (old @works)[number].spot }
  }

  claim changes_only_work(old self, self, number)

  before = @works.get(number) else fail NameRefusal.is_gone
  @check_name(work.name, number)
  @works[number] = Work { ..work, spot: before.spot }
}

pub fn Survey.mark_of(self, number: Int) -> Spot { @works.get(number)?.spot else fail Gone {} }

pub fn Survey.move_mark(edit self, number: Int, spot: Spot?) {
  claim succeeds == (old @works).has(number)
  claim @works.get(number) == (old @works).get(number).map(was => Work { ..was, spot })
  claim changes_only_work(old self, self, number)

  edit work = @works.get(number) else fail Gone {}
  work.spot = spot
}

// Returns the photograph's number.
pub fn Survey.add_photograph(edit self, take photograph: Photograph) -> ignorable Int {
  claim succeeds == (old self).is_free_name(old photograph.name, none)
  claim if fails { identical(self, old self) }
  claim if succeeds {
    not (old self).has(result)
      and @photographs.get(result) == old photograph
      and agree_except(@photographs, old @photographs, result)
  }

  claim identical(self, Survey { ..old self, photographs: @photographs, last_number: @last_number })
  claim @adds_no_link_to(old self)

  @check_name(photograph.name, none)
  number = @take_number()
  @photographs[number] = photograph
  number
}

pub fn Survey.change_photograph(edit self, number: Int, photograph: Photograph) {
  claim succeeds
    == ((old @photographs).has(number) and (old self).is_free_name(photograph.name, number))
  claim if fails { identical(self, old self) } else { @photographs.get(number) == photograph }
  claim agree_except(@photographs, old @photographs, number)
  claim identical(self, Survey { ..old self, photographs: @photographs })

  if not @photographs.has(number) { fail NameRefusal.is_gone }
  @check_name(photograph.name, number)
  @photographs[number] = photograph
}

// Removes a work or a photograph. The observations that mention it go with it, and no others do.
pub fn Survey.remove(edit self, number: Int) {
  claim not @has(number)
  claim agree_except(@works, old @works, number)
  claim agree_except(@photographs, old @photographs, number)
  claim every id, observation in old @observations {
    @observations.get(id) == if observation.finding.mentions(number) { none } else { observation }
  }

  claim every id, _ in @observations { (old @observations).has(id) }
  claim identical(self, Survey {
    ..old self,
    works: @works,
    photographs: @photographs,
    observations: @observations,
  })

  @observations.retain((_, observation) => not observation.finding.mentions(number))
  @works.retain((other, _) => other != number)
  @photographs.retain((other, _) => other != number)
  prove every other: Int {
    @works.has(other) == (other != number and (old @works).has(other))
      and @photographs.has(other) == (other != number and (old @photographs).has(other))
  }
}
