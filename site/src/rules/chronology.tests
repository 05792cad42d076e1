import ./helpers { in_year }

fn labels(count: Size, facts: [Fact]) -> List<Text>? {
  (try deduce(count, facts)).spans.map(span => span.label())
}

test "an undated work lies between the dated ones, and may share a year with either" {
  facts: List<Fact> = [in_year(0, 1863), :earlier(0, 1), :earlier(1, 2), in_year(2, 1891)]
  expect labels(4, facts) == ["1863", "1863–1891", "1891", "Undated"]
  expect labels(4, facts.reversed()) == labels(4, facts)
}

test "a date limits what's above it from below, and what's beneath it from above" {
  facts: List<Fact> = [:earlier(0, 1), :earlier(1, 2), :dated(1, Span { from: 1880, to: 1890 })]
  expect labels(3, facts) == ["1890 or earlier", "1880–1890", "1880 or later"]
}

test "works that were built together share their dates" {
  facts: List<Fact> = [
    :dated(0, Span { from: 1880 }),
    :dated(1, Span { to: 1890 }),
    :together(0, 1),
  ]
  expect labels(2, facts) == ["1880–1890", "1880–1890"]
}

expect deduce(0, []) is not none
expect deduce(2, [in_year(0, 1900), in_year(1, 1900), :earlier(0, 1)]) is not none
expect deduce(2, [in_year(0, 1901), in_year(1, 1900), :earlier(0, 1)]) is none
expect deduce(3, [:earlier(0, 1), :earlier(1, 2), :earlier(2, 0)]) is none
expect deduce(3, [:earlier(0, 1), :earlier(1, 2), :together(0, 2)]) is none
expect deduce(1, [in_year(0, 1900), in_year(0, 1901)]) is none
expect deduce(1, [:earlier(0, 0)]) is none
