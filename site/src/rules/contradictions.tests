import ./facts { Fact }
import ./helpers { ids, in_year, numbered }

// The ids that are trusted, and those in each contradiction.
fn sifted(facts: [Fact]) -> (List<Int>, List<List<Int>>) {
  found = sift(Chronology(5), numbered(facts))
  (ids(found.trusted), found.contradictions.map(clash => ids(clash)))
}

expect sifted([]) == ([], [])
expect sifted([:earlier(0, 1), :earlier(1, 2), :earlier(0, 2)]) == ([0, 1, 2], [])

test "a loop is reported without the links that only touch it" {
  facts: List<Fact> = [
    :earlier(3, 0), :earlier(0, 1), :earlier(1, 4), :together(1, 2), :earlier(2, 0),
  ]
  expect sifted(facts) == ([0, 2], [[1, 3, 4]])
}

test "two dates are reported with the chain of links between them" {
  facts: List<Fact> = [
    in_year(0, 1900), :earlier(0, 1), in_year(3, 1950), :earlier(1, 2), in_year(2, 1899),
  ]
  expect sifted(facts) == ([2], [[0, 1, 3, 4]])
}

test "separate contradictions are all reported at once" {
  facts: List<Fact> = [:earlier(0, 1), in_year(2, 1900), :earlier(1, 0), in_year(2, 1901)]
  expect sifted(facts) == ([], [[0, 2], [1, 3]])
}

test "two records don't outvote a third" {
  expect sifted([in_year(0, 1900), in_year(0, 1900), in_year(0, 1950)]) == ([], [[0, 2], [1, 2]])
}

test "nor do they outvote one at the other end of a link" {
  facts: List<Fact> = [in_year(0, 1950), :earlier(0, 1), in_year(1, 1900), in_year(1, 1900)]
  expect sifted(facts) == ([], [[0, 1, 2], [0, 1, 3]])
}

test "a link of a loop isn't trusted just because it was seen twice" {
  facts: List<Fact> = [:earlier(0, 1), :earlier(0, 1), :earlier(1, 2), :earlier(2, 0)]
  expect sifted(facts) == ([], [[0, 2, 3], [1, 2, 3]])
}

test "being in every listed contradiction isn't enough to be a suspect" {
  facts: List<Fact> = [in_year(0, 1900), in_year(0, 1900), in_year(0, 1950), in_year(0, 1950)]
  (blank, evidence) = (Chronology(1), numbered(facts))
  clashes: List<List<Statement>> = [[evidence[0], evidence[2]], [evidence[1], evidence[2]]]
  expect lone_suspects(blank, evidence[..3], clashes) == [2]
  expect lone_suspects(blank, evidence, clashes) == []
}

expect sifted([:earlier(0, 0), :earlier(0, 1)]) == ([1], [[0]])
