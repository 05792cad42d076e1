import ./chronology { deduce }
import ./facts { Fact }
import ./helpers { in_year }

fn phased(count: Size, facts: [Fact]) -> List<Int>? { phases_of(try deduce(count, facts)) }

expect phased(0, []) == []
expect phased(4, [:earlier(3, 2), :earlier(2, 1), :together(1, 0)]) == [2, 2, 1, 0]
expect phased(3, [in_year(0, 1950), in_year(1, 1863), in_year(2, 1950)]) == [1, 0, 1]

test "a work on a short branch could go in any phase beside the long one" {
  facts: List<Fact> = [
    :earlier(0, 1), :earlier(1, 2), :earlier(2, 3), :earlier(0, 4), :earlier(4, 3), :earlier(0, 5),
  ]
  known = deduce(6, facts) else panic("they agree")
  phases = phases_of(known)
  expect phases == [0, 1, 2, 3, 1, 1]
  expect List.filled_by(6, work => last_free_phase(known, phases, work)) == [0, 1, 2, 3, 2, 3]
}
