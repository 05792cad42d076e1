part of chronology

// What's known is never impossible. One history that it allows puts each work in its first
// possible year, and within a year, puts those that have more works before them later.
pub proof fn has_a_history(known: Chronology) {
  claim any history: History { known.allows(history) }

  count = known.size()

  // Depth rises along every link, and is the same for works that were built together.
  prove every a in 0..count {
    every b in 0..count {
      if known.order.leads(a, b) {
        known.order.depth(a) <= known.order.depth(b)
          and (known.order.leads(b, a) or known.order.depth(a) < known.order.depth(b))
      }
    }
  } by {
    precedence.depth_grows(known.order, a, b)
  }

  prove known.allows(earliest_history(known))
}

fn earliest_history(known: Chronology) -> History {
  claim never panics

  List.filled_by(known.size(), work => Time {
    year: known.spans[work].from else 0,
    turn: known.order.depth(work),
  })
}
