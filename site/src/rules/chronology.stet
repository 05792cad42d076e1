// All that follows from some facts: the order of the works, and the years open to each.
import ./facts { Fact, History, Time, fits }
import ./precedence { Precedence }
import ./years { Span }

part proofs/chronology

pub type Chronology { order: Precedence, pub readonly spans: List<Span> }
  claim @order.size() == @spans.size
  // Dates have been passed along every chain of links, in both directions.
  claim every a in 0..@spans.size {
    every b in 0..@spans.size {
      if @order.leads(a, b) { is_no_later(@spans[a], @spans[b]) }
    }
  }

spec fn is_no_later(a: Span, b: Span) -> Bool {
  (if a.from is some(year) { b.from is some(other) and year <= other } else { true })
    and (if b.to is some(year) { a.to is some(other) and other <= year } else { true })
}

// Whether things could have happened this way, for all that's known.
pub spec fn Chronology.allows(self, history: [Time]) -> Bool {
  history.size == @spans.size
    and (every work in 0..history.size { @spans[work].has(history[work].year) })
    and keeps_order(history, @order)
}

spec fn keeps_order(history: [Time], order: Precedence) -> Bool {
  history.size == order.size() and every a in 0..history.size {
    every b in 0..history.size {
      if order.leads(a, b) {
        if order.leads(b, a) { history[a] == history[b] } else { history[a].is_before(history[b]) }
      }
    }
  }
}

// Nothing is known yet, so anything could have happened.
pub fn Chronology.new(count: Size) -> Chronology {
  claim result.size() == count
  claim every history: History { result.allows(history) == (history.size == count) }

  Chronology { order: Precedence(count), spans: List.filled(count, Span {}) }
}

pub spec fn Chronology.knows_nothing(self) -> Bool {
  every history: History { @allows(history) == (history.size == @size()) }
}

pub fn Chronology.size(self) -> Size { @spans.size }

// All that's known of the first `count` works, including what was learned by way of the others.
pub fn Chronology.of_first(self, count: Size) -> Chronology {
  require count <= @size()
  claim result.size() == count
  claim every fact: Fact {
    if fact.is_among(count) { result.admits(fact) == @admits(fact) }
  }

  Chronology { order: @order.of_first(count), spans: @spans[..count] }
}

// How many works the links put no later than this one. It rises along every chain of links.
pub fn Chronology.depth(self, work: Size) -> Size {
  require work < @size()

  @order.depth(work)
}

// Whether the fact is a link that the depths agree with.
pub spec fn Chronology.ranks(self, fact: Fact) -> Bool {
  fact.is_among(@size()) and match fact {
    :earlier(a, b) => @depth(a) < @depth(b)
    :together(a, b) => @depth(a) == @depth(b)
    :dated(_, _) => false
  }
}

// Whether the fact, if it's a link, is among the chains of links.
spec fn Chronology.has_joined(self, fact: Fact) -> Bool {
  fact.is_among(@size()) and match fact {
    :earlier(a, b) => @order.leads(a, b) and not @order.leads(b, a)
    :together(a, b) => @order.leads(a, b) and @order.leads(b, a)
    :dated(_, _) => true
  }
}

// Each end of a span is that of a record, which is of the same work or comes down a chain of links.
pub spec fn Chronology.has_limits_from(self, facts: [Fact]) -> Bool {
  every work, known in @spans {
    (known.from is none or any fact in facts {
      fact is :dated(source, span)
        and source < @size()
        and span.from == known.from
        and @order.leads(source, work)
    })
      and (known.to is none or any fact in facts {
        fact is :dated(source, span)
          and source < @size()
          and span.to == known.to
          and @order.leads(work, source)
      })
  }
}

// Whether the fact could be true too. `admits_just_the_possible` proves that.
pub fn Chronology.admits(self, fact: Fact) -> Bool {
  require fact.is_among(@size())

  match fact {
    :earlier(a, b) => not @order.leads(b, a) and not @spans[b].ends_before(@spans[a])
    :together(a, b) => @order.leads(a, b) == @order.leads(b, a) and @spans[a].overlaps(@spans[b])
    :dated(work, span) => @spans[work].overlaps(span)
  }
}

// Rules out exactly the histories in which the fact is false.
pub fn Chronology.given(take self, fact: Fact) -> Chronology {
  require fact.is_among(@size()) and @admits(fact)
  claim never panics
  claim result.size() == old @size()
  claim every history: History {
    result.allows(history) == ((old self).allows(history) and fact.is_true_of(history))
  }

  claim result.has_joined(fact)
  claim every other: Fact {
    if (old self).has_joined(other) { result.has_joined(other) }
  }

  match fact {
    :earlier(a, b) => @linked(a, b)
    :together(a, b) => @linked(a, b).linked(b, a)
    :dated(work, span) => @dated(work, span)
  }
}

pub spec fn is_consistent(count: Size, facts: [Fact]) -> Bool {
  any history: History { fits(history, count, facts) }
}

// Returns none if the facts can't all be true.
pub fn deduce(count: Size, facts: [Fact]) -> Chronology? {
  require every fact in facts { fact.is_among(count) }
  claim (result is not none) == is_consistent(count, facts)
  claim if result is some(known) { known.size() == count }
  claim if result is some(known) {
    every history: History { known.allows(history) == fits(history, count, facts) }
  }

  claim if result is some(known) {
    every fact in facts { fact is :dated(_, _) or known.ranks(fact) }
  }

  claim if result is some(known) { known.has_limits_from(facts) }

  var known = Chronology(count)
  for at, fact in facts {
    invariant every history: History { known.allows(history) == fits(history, count, facts[..at]) }
    invariant every taken in facts[..at] { known.has_joined(taken) }
    invariant known.has_limits_from(facts)

    if not known.admits(fact) { return none }
    proof limits_stay_sourced(known, facts, fact)
    known = known.given(fact)
  }

  proof has_a_history(known)
  proof depth_rises(known)
  known
}

pub proof fn admits_just_the_possible(known: Chronology, fact: Fact) {
  require fact.is_among(known.size())
  claim known.admits(fact)
    == any history: History { known.allows(history) and fact.is_true_of(history) }

  if known.admits(fact) { has_a_history(known.given(fact)) }
}

// A work's span has every year in which it could have been done, and no other.
pub proof fn spans_are_exact(known: Chronology, work: Size, year: Int) {
  require work < known.size()
  claim known.spans[work].has(year)
    == any history: History { known.allows(history) and history[work].year == year }

  allows_history_near(known, year)
}

fn Chronology.linked(take self, a: Size, b: Size) -> Chronology {
  require a < @size() and b < @size() and not @spans[b].ends_before(@spans[a])

  // Most sightings add nothing to the order, or else nothing to the years, and there are many.
  if @order.leads(a, b) { return self }
  (floor, ceiling) = (Span { from: @spans[a].from }, Span { to: @spans[b].to })
  narrows = @spans[b].within(floor) != @spans[b] or @spans[a].within(ceiling) != @spans[a]
  spans = if narrows { @narrowed(b, floor, a, ceiling) } else { take @spans }
  var order = take @order
  order.join(a, b)
  Chronology { order, spans }
}

fn Chronology.dated(take self, work: Size, span: Span) -> Chronology {
  require work < @size() and @spans[work].overlaps(span)

  spans = @narrowed(work, Span { from: span.from }, work, Span { to: span.to })
  Chronology { order: take @order, spans }
}

// The spans, once `floor` limits `first` and all after it, and `ceiling` limits `last` and all
// before it.
fn Chronology.narrowed(self, first: Size, floor: Span, last: Size, ceiling: Span) -> List<Span> {
  List.filled_by(@size(), work => {
    raised = if @order.leads(first, work) { @spans[work].within(floor) } else { @spans[work] }
    if @order.leads(work, last) { raised.within(ceiling) } else { raised }
  })
}
