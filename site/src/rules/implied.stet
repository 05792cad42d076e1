// Chooses the links to draw, by leaving out those that the others imply.
import ./chronology { Chronology }
import ./facts { Fact, History }
import ./ordering { compare }
import ./statements { Statement, all_true, are_among }

// `known` is only a guide to which links are short. The links are taken shortest first, so by the
// time that a long one is reached, any chain that implies it has been drawn.
pub fn essential_links(known: Chronology, links: [Statement]) -> List<Statement> {
  require are_among(links, known.size())
  claim every link in result { links.has(link) }

  // The links that are drawn allow exactly the same histories as all of the links do.
  claim every history: History {
    if history.size == known.size() { all_true(result, history) == all_true(links, history) }
  }

  shortest_first = links.sorted_by(link => length(known, link.fact))
  var drawn = List<Statement>(), shown = Chronology(known.size())
  for at, link in shortest_first {
    invariant every history: History {
      if history.size == known.size() {
        all_true(drawn, history) == all_true(shortest_first[..at], history)
          and (shown.allows(history) or not all_true(drawn, history))
      }
    }

    if implies(shown, link.fact) { continue }
    drawn.push(link)
    if shown.admits(link.fact) { shown = shown.given(link.fact) }
  }

  drawn
}

fn implies(known: Chronology, fact: Fact) -> Bool {
  require fact.is_among(known.size())
  claim every history: History {
    if result and known.allows(history) { fact.is_true_of(history) }
  }

  match fact {
    :earlier(a, b) => compare(known, a, b) == :earlier
    :together(a, b) => compare(known, a, b) == :together
    :dated(_, _) => false
  }
}

fn length(known: Chronology, fact: Fact) -> Int {
  if fact is :earlier(a, b) { Int(known.depth(b)) - known.depth(a) } else { 0 }
}
