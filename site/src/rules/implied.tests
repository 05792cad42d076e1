import ./chronology { deduce }
import ./helpers { ids, numbered }

fn drawn(facts: [Fact]) -> List<Int>? {
  ids(essential_links(try deduce(4, facts), numbered(facts)))
}

test "a shortcut is hidden, even if it was entered first" {
  expect drawn([:earlier(0, 3), :earlier(0, 2), :earlier(0, 1), :earlier(1, 2), :earlier(2, 3)])
    == [2, 3, 4]
}

test "both sides of a diamond are drawn" {
  expect drawn([:earlier(0, 1), :earlier(0, 2), :earlier(1, 3), :earlier(2, 3)]) == [0, 1, 2, 3]
}

test "of two links that imply each other, one is still drawn" {
  expect drawn([:earlier(0, 1), :earlier(0, 1)]) == [0]
  expect drawn([:earlier(0, 2), :earlier(1, 2), :together(0, 1)]) == [0, 2]
  expect drawn([:together(0, 1), :together(1, 2), :together(2, 0)]) == [0, 1]
}

test "a link between two groups that were each built together is drawn once" {
  expect drawn([:earlier(0, 2), :earlier(1, 3), :together(0, 1), :together(2, 3)]) == [0, 2, 3]
}
