// What the evidence says about a pair of works. Dates order works too, even with no link.
import ./chronology { Chronology, admits_just_the_possible }
import ./facts { History }

pub type Order = earlier | together | later | unordered

// Where `a` stands relative to `b`.
pub fn compare(known: Chronology, a: Size, b: Size) -> Order {
  require a < known.size() and b < known.size()

  order_of(known.admits(:earlier(a, b)), known.admits(:earlier(b, a)))
}

table order_of(may_be_earlier: Bool, may_be_later: Bool) -> Order {
  true  | true  => :unordered
  true  | false => :earlier
  false | true  => :later
  false | false => :together
}

// Two works are reported in an order exactly when every possible history has them in that order.
// They're reported as unordered exactly when either of them could have come first.
pub proof fn orders_are_exact(known: Chronology, a: Size, b: Size) {
  require a < known.size() and b < known.size()
  claim (compare(known, a, b) == :earlier) == every history: History {
    if known.allows(history) { history[a].is_before(history[b]) }
  }

  claim (compare(known, a, b) == :later) == every history: History {
    if known.allows(history) { history[b].is_before(history[a]) }
  }

  claim (compare(known, a, b) == :together) == every history: History {
    if known.allows(history) { history[a] == history[b] }
  }

  claim (compare(known, a, b) == :unordered)
    == (may_precede(known, a, b) and may_precede(known, b, a))

  chronology.has_a_history(known)
  admits_just_the_possible(known, :earlier(a, b))
  admits_just_the_possible(known, :earlier(b, a))
}

spec fn may_precede(known: Chronology, a: Size, b: Size) -> Bool {
  require a < known.size() and b < known.size()

  any history: History { known.allows(history) and history[a].is_before(history[b]) }
}
