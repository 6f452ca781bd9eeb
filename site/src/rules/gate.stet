// What a counter on the gate would show, worked out from the animals and not from their counts.
import ./flow { Flow, is_flow_of, passes_above, passes_in, taken_by }
import ./herd { Animal }
import ./outline { Branch }
import ./route { takes }

pub spec fn gate_passes(branches: [Branch], bunch: [Animal]) -> Int {
  first_sorts(branches, branches.size, bunch)
}

// Every animal that's still standing goes through the gate, if the branch takes only some of them.
spec fn first_sorts(branches: [Branch], count: Int, bunch: [Animal]) -> Int {
  if not 0 < count <= branches.size { return 0 }
  at = count - 1
  (taken, standing) = (taken_by(branches, at, bunch), standing_at(branches, at, bunch))
  here = if taken.is_empty() or taken.size == standing { 0 } else { standing }
  under = if branches[at].next is :sorts(below) { first_sorts(below, below.size, taken) } else { 0 }
  first_sorts(branches, at, bunch) + here + under
}

// Counts the animals that no earlier branch has taken, which includes those that are held back.
pub spec fn standing_at(branches: [Branch], at: Int, bunch: [Animal]) -> Int {
  bunch.count(animal => is_standing(branches, at, animal))
}

spec fn is_standing(branches: [Branch], at: Int, animal: Animal) -> Bool {
  every earlier in 0..at { not takes(branches, earlier, animal) }
}

pub proof fn passes_match_the_gate(flow: Flow, branches: [Branch], bunch: [Animal]) {
  require is_flow_of(flow, branches, bunch)
  claim passes_in(flow) == gate_passes(branches, bunch)

  first_sorts_match(flow, branches, branches.size, bunch)
}

proof fn first_sorts_match(flow: Flow, branches: [Branch], count: Int, bunch: [Animal]) {
  require is_flow_of(flow, branches, bunch) and 0 <= count <= branches.size
  claim passes_above(flow, count) == first_sorts(branches, count, bunch)
  claim flow.head - flow.below[..count].sum(it => it.head) == standing_at(branches, count, bunch)

  if count == 0 { return }
  at = count - 1
  first_sorts_match(flow, branches, at, bunch)
  one_cut_less(branches, at, bunch)
  if branches[at].next is :sorts(below) {
    first_sorts_match(flow.below[at], below, below.size, taken_by(branches, at, bunch))
  }
}

pub proof fn one_cut_less(branches: [Branch], at: Int, bunch: [Animal]) {
  require at >= 0
  claim standing_at(branches, at + 1, bunch)
    == standing_at(branches, at, bunch) - taken_by(branches, at, bunch).size
}
