part of phases

// How many works are known to be earlier than this one.
spec fn rank(known: Chronology, work: Size) -> Int {
  require work < known.size()
  claim 0 <= result <= known.size()

  earlier_among(known, work, known.size())
}

spec fn earlier_among(known: Chronology, work: Size, count: Size) -> Int {
  require work < known.size() and count <= known.size()
  claim 0 <= result <= count

  if count == 0 { return 0 }
  earlier_among(known, work, count - 1) + Int(compare(known, count - 1, work) == :earlier)
}

spec fn are_within_rank(known: Chronology, phases: [Int]) -> Bool {
  phases.size == known.size() and every work, phase in phases { 0 <= phase <= rank(known, work) }
}

proof fn rank_rises(known: Chronology) {
  claim every a in 0..known.size() {
    every b in 0..known.size() {
      if compare(known, a, b) == :earlier { rank(known, a) < rank(known, b) }
    }
  } by {
    more_are_earlier(known, a, b, known.size())
  }
}

proof fn more_are_earlier(known: Chronology, a: Size, b: Size, count: Size) {
  require a < known.size() and b < known.size() and count <= known.size()
  require compare(known, a, b) == :earlier
  claim earlier_among(known, a, count) + Int(a < count) <= earlier_among(known, b, count)

  if count > 0 { more_are_earlier(known, a, b, count - 1) }
}
