// Sorts the works into building phases, which count from 0 for the oldest.
import ./chronology { Chronology }
import ./ordering { compare }

part proofs/phases

// Puts each work in the first phase that's after all of the works known to be earlier.
pub fn phases_of(known: Chronology) -> List<Int> {
  claim terminates
  claim never panics
  claim result.size == known.size()
  claim every a in 0..known.size() {
    every b in 0..known.size() {
      match compare(known, a, b) {
        :earlier => result[a] < result[b]
        :together => result[a] == result[b]
        :later => result[a] > result[b]
        :unordered => true
      }
    }
  }

  // No work is put later than it has to be, and so no phase is empty.
  claim every work in 0..known.size() { rests_on_another(known, result, work, result[work]) }

  claim every phase in result { 0 <= phase <= known.size() }

  // In this order each work comes after all that are earlier, so one pass settles them. The loop
  // below confirms it, which spares the proof from relying on the order.
  proof rank_rises(known)
  var phases = List.filled(known.size(), 0)
  works = List.filled_by(known.size(), work => work)
  for work in works.sorted_by(it => (known.spans[it].from else 0, known.depth(it))) {
    invariant are_within_rank(known, phases)

    phases[work] = first_free_phase(known, phases, work)
  }

  // Each round settles the works that have one more work before them.
  spec var round = 0
  loop {
    invariant are_within_rank(known, phases) and 0 <= round <= known.size() + 1
    invariant every work in 0..known.size() {
      if rank(known, work) < round { phases[work] == first_free_phase(known, phases, work) }
    }

    decreases known.size() + 1 - round

    next = List.filled_by(known.size(), work => first_free_phase(known, phases, work))
    if next == phases { return phases }
    prove every work in 0..known.size() {
      if rank(known, work) < round { next[work] == phases[work] }
    }

    prove every work in 0..known.size() {
      if rank(known, work) <= round { next[work] == first_free_phase(known, next, work) }
    }

    phases = next
    spec round += 1
  }
}

fn first_free_phase(known: Chronology, phases: [Int], work: Size) -> Int {
  require phases.size == known.size() and work < known.size()
  proved require every phase in phases { phase < Int.max_value() }
  claim terminates
  claim never panics
  claim result >= 0 and rests_on_another(known, phases, work, result)
  claim every other, phase in phases {
    if compare(known, other, work) == :earlier { phase < result }
  }

  var first = 0
  for other, phase in phases {
    if phase >= first and compare(known, other, work) == :earlier { first = phase + 1 }
  }

  first
}

pub spec fn rests_on_another(known: Chronology, phases: [Int], work: Size, phase: Int) -> Bool {
  require phases.size == known.size() and work < known.size()

  phase == 0 or any other, below in phases {
    below == phase - 1 and compare(known, other, work) == :earlier
  }
}

// The last phase that a work could be moved up to while all the later works stay where they are.
pub fn last_free_phase(known: Chronology, phases: [Int], work: Size) -> Int {
  require phases.size == known.size() and work < known.size()
  claim every phase: Int { (phase <= result) == has_room(known, phases, work, phase) }

  var last = phases.max() else never
  for other, phase in phases {
    if phase <= last and compare(known, other, work) == :later { last = phase - 1 }
  }

  last
}

// Whether the work, if it were put in this phase, would be below all later works and no higher than
// the newest phase.
pub spec fn has_room(known: Chronology, phases: [Int], work: Size, phase: Int) -> Bool {
  require phases.size == known.size() and work < known.size()

  (any highest in phases { phase <= highest }) and every other, above in phases {
    if compare(known, work, other) == :earlier { phase < above }
  }
}
