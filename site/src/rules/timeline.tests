import ./chronology { Chronology }
import ./facts { Fact }
import ./helpers { NearbyYear, ids, in_year, numbered }
import ./statements { can_all_be_true }
import ./years { Span }

type Position = Int where 0 <= it < 7

type Drawn =
  | earlier(Position, Position)
  | upward(Position, Position)
  | together(Position, Position)
  | since(Position, NearbyYear)
  | until(Position, NearbyYear)

// Links that all go upward make long chains, and no loop by themselves.
table fact_for(drawn: Drawn) -> Fact {
  :earlier(a, b)     => :earlier(a, b)
  :upward(a, b)      => :earlier(min(a, b), max(a, b) + 1)
  :together(a, b)    => :together(a, b)
  :since(work, year) => :dated(work, Span { from: year })
  :until(work, year) => :dated(work, Span { to: year })
}

// A wrong guess would still get the right answer, but by the slow way.
test "every guess is right" (drawn: List<Drawn>) {
  for size in 0..=drawn.size {
    evidence = numbered(drawn[..size].map(fact_for))
    match guess(8, evidence) {
      :fits(history) => expect evidence.all(it => it.fact.is_true_of(history))
      :clashes(suspects) => expect not can_all_be_true(Chronology(8), suspects)
    }
  }
}

test "just the chain behind the first record to be overrun is suspected" {
  facts: List<Fact> = [
    in_year(4, 1890), :earlier(3, 4), :together(5, 6), :earlier(5, 3), in_year(3, 1895),
    :earlier(2, 3), :together(1, 2), :earlier(0, 1), in_year(0, 1900),
  ]
  expect guess(7, numbered(facts)) is :clashes(suspects) and ids(suspects) == [4, 5, 6, 7, 8]
}
