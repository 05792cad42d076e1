part of chronology

// What's known is never impossible.
pub proof fn has_a_history(known: Chronology) {
  claim any history: History { known.allows(history) }

  allows_history_near(known, 0)
}

// Depth rises along every link, and is the same for works that were built together.
proof fn depth_rises(known: Chronology) {
  claim every a in 0..known.size() {
    every b in 0..known.size() {
      if known.order.leads(a, b) {
        known.order.depth(a) <= known.order.depth(b)
          and (known.order.leads(b, a) or known.order.depth(a) < known.order.depth(b))
      }
    }
  } by {
    // All that leads to `a` leads to `b` too.
    precedence.depth_grows(known.order, a, b)
  }
}

proof fn allows_history_near(known: Chronology, year: Int) {
  claim known.allows(history_near(known, year))

  // The years never fall along a link, and the depths settle any tie.
  depth_rises(known)
}

// Puts each work as near to the year as its span lets it be. Within a year, those that have more
// works before them go later.
fn history_near(known: Chronology, year: Int) -> History {
  claim never panics

  List.filled_by(known.size(), work => Time {
    year: nearest(known.spans[work], year),
    turn: known.order.depth(work),
  })
}

fn nearest(span: Span, year: Int) -> Int {
  if span.from is some(first) and year < first { return first }
  if span.to is some(last) and last < year { last } else { year }
}
