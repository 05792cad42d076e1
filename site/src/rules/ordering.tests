import ./chronology { deduce }
import ./facts { Fact }
import ./years { Span }

fn first_two(facts: [Fact]) -> Order? { compare(try deduce(4, facts), 0, 1) }

expect first_two([]) == :unordered
expect first_two([:earlier(0, 2), :together(2, 3), :earlier(3, 1)]) == :earlier
expect first_two([:earlier(1, 0)]) == :later
expect first_two([:together(0, 2), :together(1, 2)]) == :together

test "two patches on one wall, under one coat of mortar, are unordered" {
  expect first_two([:earlier(2, 0), :earlier(2, 1), :earlier(0, 3), :earlier(1, 3)]) == :unordered
}

test "dates order two works only if they have no year in common" {
  expect first_two([:dated(0, Span { to: 1900 }), :dated(1, Span { from: 1901 })]) == :earlier
  expect first_two([:dated(0, Span { to: 1900 }), :dated(1, Span { from: 1900 })]) == :unordered

  one_year = Span { from: 1900, to: 1900 }
  expect first_two([:dated(0, one_year), :dated(1, one_year)]) == :unordered
}
