part of chronology

// What's known is never impossible.
pub proof fn has_a_history(known: Chronology) {
  claim any history: History { known.allows(history) }

  allows_history_near(known, 0)
}

// Depth rises along every link, and is the same for works that were built together.
proof fn depth_rises(known: Chronology) {
  claim every a in 0..known.size() {
    every b in 0..known.size() {
      if known.order.leads(a, b) {
        known.order.depth(a) <= known.order.depth(b)
          and (known.order.leads(b, a) or known.order.depth(a) < known.order.depth(b))
      }
    }
  } by {
    // All that leads to `a` leads to `b` too.
    precedence.depth_grows(known.order, a, b)
  }
}

proof fn allows_history_near(known: Chronology, year: Int) {
  claim known.allows(history_near(known, year))

  // The years never fall along a link, and the depths settle any tie.
  depth_rises(known)
}

// Puts each work as near to the year as its span lets it be. Within a year, those that have more
// works before them go later.
fn history_near(known: Chronology, year: Int) -> History {
  claim never panics

  List.filled_by(known.size(), work => Time {
    year: nearest(known.spans[work], year),
    turn: known.order.depth(work),
  })
}

fn nearest(span: Span, year: Int) -> Int {
  if span.from is some(first) and year < first { return first }
  if span.to is some(last) and last < year { last } else { year }
}

// A new limit comes from the record that's given, or from a work that already had it from one.
proof fn limits_stay_sourced(known: Chronology, facts: [Fact], fact: Fact) {
  require fact.is_among(known.size()) and known.admits(fact)
  require known.has_limits_from(facts) and facts.has(fact)
  claim known.given(fact).has_limits_from(facts)

  match fact {
    :earlier(a, b) => link_passes_limits(known, facts, a, b)
    :together(a, b) => {
      // It's a link each way.
      link_passes_limits(known, facts, a, b)
      link_passes_limits(known.linked(a, b), facts, b, a)
    }
    :dated(work, span) => record_sets_limits(known, facts, work, span)
  }
}

proof fn link_passes_limits(known: Chronology, facts: [Fact], a: Size, b: Size) {
  require a < known.size() and b < known.size() and not known.spans[b].ends_before(known.spans[a])
  require known.has_limits_from(facts)
  claim known.linked(a, b).has_limits_from(facts)

  spec next = known.linked(a, b)
  prove every work, span in next.spans {
    (span.from == known.spans[work].from
        or (span.from == known.spans[a].from and known.order.leads(b, work)))
      and (span.to == known.spans[work].to
        or (span.to == known.spans[b].to and known.order.leads(work, a)))
  }
}

proof fn record_sets_limits(known: Chronology, facts: [Fact], source: Size, record: Span) {
  require source < known.size() and known.spans[source].overlaps(record)
  require known.has_limits_from(facts) and facts.has(:dated(source, record))
  claim known.dated(source, record).has_limits_from(facts)

  spec next = known.dated(source, record)
  prove every work, span in next.spans {
    (span.from == known.spans[work].from
        or (span.from == record.from and known.order.leads(source, work)))
      and (span.to == known.spans[work].to
        or (span.to == record.to and known.order.leads(work, source)))
  }
}
