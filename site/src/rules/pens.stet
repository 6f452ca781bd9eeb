// The pens, and who ends in each.
import json { Json }
import ./flow { Flow, delivered, is_flow_of, passes_in }
import ./gate { gate_passes }
import ./herd { Animal }
import ./outline { Branch, BranchId, PenId }
import ./route { ends_in, pen_for }

pub type Room = Int where it >= 0, "A pen can't hold fewer than none."

// `room` is how many head the pen holds, or none if that's no concern. `made_for` is the branch
// that the page made it for, or none if the pen is hers. Its rules are in made_pens.stet.
pub data Pen { name: Text, room: Room? = none, made_for: BranchId? = none }
pub Pen is Json

// `members` are positions in the herd's list.
pub data Load { key id: PenId, pen: Pen, members: List<Int> }

pub fn Load.is_overfull(self) -> Bool {
  claim result == (@pen.room is some(room) and @members.size > room)

  @over_by() > 0
}

pub fn Load.over_by(self) -> Int {
  // Taking that many out leaves an overfull pen just full.
  claim if @pen.room is some(room) and @members.size > room {
    @members.size - result == room
  } else {
    result == 0
  }

  max(0, @members.size - (@pen.room else return 0))
}

// How the day ends. `ends` has each animal's pen, in the order of the herd's list.
pub type Outcome {
  pub readonly flow: Flow,
  pub readonly ends: List<PenId>,
  pub readonly loads: Map<PenId, Load>,
}
  // Every animal is listed in exactly one pen.
  claim every animal, end in @ends {
    @loads.has(end) and every id, load in @loads { load.members.count_of(animal) == Int(id == end) }
  }
  // A pen's count is the sum of the outline's lines that end there.
  claim every id, load in @loads { load.members.size == delivered(@flow, id) }

pub fn Outcome.new(branches: [Branch], pens: Map<PenId, Pen>, animals: [Animal]) -> Outcome {
  claim is_flow_of(result.flow, branches, animals)
  claim passes_in(result.flow) == gate_passes(branches, animals) by {
    gate.passes_match_the_gate(result.flow, branches, animals)
  }

  claim result.ends == animals.map(animal => ends_in(branches, animal))
  claim every id, pen in pens { result.loads.get(id) is some(load) and load.pen == pen }

  ends = animals.map(animal => pen_for(branches, animal))
  loads = fill(with_every_end(pens, ends), ends)
  Outcome { flow: flow.flow_of(branches, animals), ends, loads }
}

// The page never removes a pen that's in use, but a saved plan might have lost one.
fn with_every_end(take pens: Map<PenId, Pen>, ends: [PenId]) -> Map<PenId, Pen> {
  claim every end in ends { result.has(end) }
  claim every id, pen in old pens { result.get(id) == pen }

  for end in ends {
    if not pens.has(end) { pens[end] = Pen { name: "Unnamed pen" } }
  }

  pens
}

fn fill(pens: Map<PenId, Pen>, ends: [PenId]) -> Map<PenId, Load> {
  claim every id, pen in pens { result.get(id) is some(load) and load.pen == pen }
  claim every id, load in result { lists_pen(load.members, ends, id) }

  var loads = Map<PenId, Load>()
  for id, pen in pens { loads[id] = Load { id, pen, members: members_of(id, ends) } }
  loads
}

fn members_of(pen: PenId, ends: [PenId]) -> List<Int> {
  claim lists_pen(result, ends, pen)

  var members = List<Int>()
  for animal, end in ends {
    invariant every later in animal..ends.size { members.count_of(later) == 0 }

    if end == pen { members.push(animal) }
  }

  members
}

spec fn lists_pen(members: [Int], ends: [PenId], pen: PenId) -> Bool {
  members.size == ends.count(end => end == pen)
    and every animal, end in ends { members.count_of(animal) == Int(end == pen) }
}

pub fn Outcome.overfull(self) -> List<Load> {
  // No pen that has more head than room goes unflagged, and no other is flagged.
  claim every _, load in @loads {
    result.has(load) == (load.pen.room is some(room) and load.members.size > room)
  }

  @loads.values().filter(load => load.is_overfull())
}
