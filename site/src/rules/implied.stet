// Chooses the links that are needed, by leaving out those that the others imply.
import ./chronology { Chronology, admits_just_the_possible }
import ./facts { Fact, History, Time }
import ./ordering { compare }
import ./statements { Statement, all_true, are_among }

part proofs/implied

// `known` is only a guide to which links are short. The links are taken shortest first, so by the
// time that a long one is reached, any chain that implies it has been drawn.
pub fn essential_links(known: Chronology, links: [Statement]) -> List<Statement> {
  require are_among(links, known.size())
  claim every link in result { links.has(link) }

  // The links that are drawn allow exactly the same histories as all of the links do.
  claim every history: History {
    if history.size == known.size() { all_true(result, history) == all_true(links, history) }
  }

  // Every implied link is hidden: none that's drawn follows from the others that are.
  claim if ranks_all(known, links) {
    every at in 0..result.size { is_needed(known.size(), result, at) }
  }

  shortest_first = links.sorted_by(link => length(known, link.fact))
  var drawn = List<Statement>(), shown = Chronology(known.size())
  for at, link in shortest_first {
    invariant every history: History {
      if history.size == known.size() {
        all_true(drawn, history) == all_true(shortest_first[..at], history)
          and (shown.allows(history) or not all_true(drawn, history))
      }
    }

    invariant if ranks_all(known, links) { is_lean(known, shown, drawn) }

    invariant every short in drawn {
      every long in shortest_first[at..] { length(known, short.fact) <= length(known, long.fact) }
    }

    if implies(shown, link.fact) { continue }
    proof stay_needed(known, shown, drawn, link)
    drawn.push(link)
    if shown.admits(link.fact) { shown = shown.given(link.fact) }
  }

  proof cuts_make_histories(known, drawn)
  drawn
}

pub spec fn ranks_all(known: Chronology, links: [Statement]) -> Bool {
  every link in links { known.ranks(link.fact) }
}

// The link at `at` could be false while all of the others are true.
pub spec fn is_needed(count: Size, links: [Statement], at: Int) -> Bool {
  any history: History {
    history.size == count
      and every other, link in links { link.fact.is_true_of(history) == (other != at) }
  }
}

fn implies(known: Chronology, fact: Fact) -> Bool {
  require fact.is_among(known.size())
  claim every history: History {
    if result and known.allows(history) { fact.is_true_of(history) }
  }

  match fact {
    :earlier(a, b) => compare(known, a, b) == :earlier
    :together(a, b) => compare(known, a, b) == :together
    :dated(_, _) => false
  }
}

fn length(known: Chronology, fact: Fact) -> Int {
  if fact is :earlier(a, b) { Int(known.depth(b)) - known.depth(a) } else { 0 }
}
