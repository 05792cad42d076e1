part of implied

// Why no drawn link is implied by the others. A cut divides the works into an early part and a late
// one, and a link is needed if some cut goes against that link alone. Drawing a longer link may
// spoil a shorter one's cut, but that cut can always be mended.

// It's true for the works in the late part.
type Cut = List<Bool>

spec fn goes_against(cut: [Bool], fact: Fact) -> Bool {
  fact.is_among(cut.size) and match fact {
    :earlier(a, b) => cut[a] and not cut[b]
    :together(a, b) => cut[a] != cut[b]
    :dated(_, _) => false
  }
}

spec fn cuts_only(cut: [Bool], count: Size, links: [Statement], at: Int) -> Bool {
  cut.size == count and every other, link in links { goes_against(cut, link.fact) == (other == at) }
}

spec fn can_be_cut(count: Size, links: [Statement], at: Int) -> Bool {
  any cut: Cut { cuts_only(cut, count, links, at) }
}

spec fn can_each_be_cut(count: Size, links: [Statement]) -> Bool {
  opaque

  every at in 0..links.size { can_be_cut(count, links, at) }
}

spec fn shows_just(shown: Chronology, drawn: [Statement]) -> Bool {
  every history: History {
    shown.allows(history) == (history.size == shown.size() and all_true(drawn, history))
  }
}

// What the loop in `essential_links` keeps true of the links that it has drawn so far.
spec fn is_lean(known: Chronology, shown: Chronology, drawn: [Statement]) -> Bool {
  shown.size() == known.size()
    and shows_just(shown, drawn)
    and ranks_all(known, drawn)
    and can_each_be_cut(known.size(), drawn)
}

proof fn cuts_make_histories(known: Chronology, links: [Statement]) {
  claim if ranks_all(known, links) and can_each_be_cut(known.size(), links) {
    every at in 0..links.size { is_needed(known.size(), links, at) }
  }

  prove every cut: Cut {
    every at in 0..links.size {
      if ranks_all(known, links) and cuts_only(cut, known.size(), links, at) {
        is_needed(known.size(), links, at)
      }
    }
  } by {
    prove every other, link in links {
      link.fact.is_true_of(history_of(known, cut)) == (other != at)
    }
  }
}

// The late part comes a year after the early one, and each is in order of depth.
fn history_of(known: Chronology, cut: [Bool]) -> History {
  require cut.size == known.size()
  claim never panics

  List.filled_by(cut.size, work => Time { year: Int(cut[work]), turn: known.depth(work) })
}

// One turn of the loop in `essential_links`.
proof fn stay_needed(known: Chronology, shown: Chronology, drawn: [Statement], link: Statement) {
  require shown.size() == known.size() and link.fact.is_among(known.size())
  require not implies(shown, link.fact)
  require every short in drawn { length(known, short.fact) <= length(known, link.fact) }
  claim if known.ranks(link.fact) and is_lean(known, shown, drawn) {
    shown.admits(link.fact) and can_each_be_cut(known.size(), drawn + [link])
  }

  if known.ranks(link.fact) and is_lean(known, shown, drawn) {
    new_link_can_be_cut(known, shown, drawn, link)
    prove every fresh: Cut {
      every cut: Cut {
        every at in 0..drawn.size {
          if cuts_only(fresh, known.size(), drawn + [link], drawn.size)
              and cuts_only(cut, known.size(), drawn, at) {
            can_be_cut(known.size(), drawn + [link], at)
          }
        }
      }
    } by {
      cut_can_be_mended(known, drawn, at, cut, link, fresh)
    }

    prove every at in 0..drawn.size { can_be_cut(known.size(), drawn + [link], at) }
  }
}

// A link that isn't implied could be the other way round, and the cut goes between its ends.
proof fn new_link_can_be_cut(
  known: Chronology,
  shown: Chronology,
  drawn: [Statement],
  link: Statement,
) {
  require shown.size() == known.size() and known.ranks(link.fact) and ranks_all(known, drawn)
  require shows_just(shown, drawn) and not implies(shown, link.fact)
  claim shown.admits(link.fact)
  claim can_be_cut(known.size(), drawn + [link], drawn.size)

  by_depth = history_of(known, List.filled(known.size(), false))
  prove shown.allows(by_depth) and link.fact.is_true_of(by_depth)
  if link.fact is :earlier(a, b) | :together(a, b) {
    if shown.admits(:earlier(b, a)) {
      cut_between(shown, drawn, link, b, a)
    } else {
      // Only a "built with" link can be false this way round.
      cut_between(shown, drawn, link, a, b)
    }
  }
}

proof fn cut_between(
  shown: Chronology,
  drawn: [Statement],
  link: Statement,
  early: Size,
  late: Size,
) {
  require link.fact.is_among(shown.size()) and shows_just(shown, drawn)
  require link.fact == :earlier(late, early)
    or link.fact == :together(late, early)
    or link.fact == :together(early, late)
  require shown.admits(:earlier(early, late))
  claim can_be_cut(shown.size(), drawn + [link], drawn.size)

  admits_just_the_possible(shown, :earlier(early, late))
  prove every history: History {
    if shown.allows(history) and history[early].is_before(history[late]) {
      can_be_cut(shown.size(), drawn + [link], drawn.size)
    }
  } by {
    prove cuts_only(cut_at(history, history[late]), shown.size(), drawn + [link], drawn.size)
  }
}

fn cut_at(history: [Time], start: Time) -> Cut {
  claim never panics

  List.filled_by(history.size, work => not history[work].is_before(start))
}

// `cut` is that of the link at `at`, and `fresh` is that of the new link.
proof fn cut_can_be_mended(
  known: Chronology,
  drawn: [Statement],
  at: Int,
  cut: Cut,
  link: Statement,
  fresh: Cut,
) {
  require 0 <= at < drawn.size and ranks_all(known, drawn) and known.ranks(link.fact)
  require length(known, drawn[at].fact) <= length(known, link.fact)
  require cuts_only(cut, known.size(), drawn, at)
  require cuts_only(fresh, known.size(), drawn + [link], drawn.size)
  claim can_be_cut(known.size(), drawn + [link], at)

  if drawn[at].fact is :earlier(a, b) | :together(a, b) {
    // Only the depths that the old link spans matter to it. If the new link is still cut, then
    // being no shorter, it spans just the same ones.
    (low, high) = (known.depth(a), known.depth(b))
    narrow = confined(known, cut, low, high)
    prove cuts_only(narrow, known.size(), drawn, at)
    if goes_against(narrow, link.fact) {
      mended = mend(known, narrow, fresh, a, b)
      prove not goes_against(mended, link.fact)

      // Neither of the two cuts goes against any other link, and so the mended one doesn't.
      prove cuts_only(mended, known.size(), drawn + [link], at)
    }
  }
}

fn confined(known: Chronology, cut: [Bool], low: Int, high: Int) -> Cut {
  require cut.size == known.size()
  claim never panics

  List.filled_by(
    cut.size,
    work => known.depth(work) > high or (known.depth(work) >= low and cut[work]),
  )
}

// The old link runs from `a` to `b`. The fresh cut tells the two links apart at one end or the
// other, so it's used to move just the new link's end across.
fn mend(known: Chronology, cut: [Bool], fresh: [Bool], a: Size, b: Size) -> Cut {
  require cut.size == known.size() and fresh.size == cut.size and a < cut.size and b < cut.size
  claim never panics

  (low, high) = (known.depth(a), known.depth(b))
  List.filled_by(cut.size, work => if low == high {
    cut[work] != (known.depth(work) == low and fresh[work])
  } else if fresh[a] {
    cut[work] or (known.depth(work) == high and not fresh[work])
  } else {
    cut[work] and not (known.depth(work) == low and fresh[work])
  })
}
