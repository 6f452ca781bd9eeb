// Looks for an order that fills the same pens in fewer passes. It moves one branch at a time to
// its best place until none gains by moving, so it may stop short of the very best order.
import ./flow { flow_of, passes_to_cut }
import ./gate { gate_passes, passes_match_the_gate }
import ./herd { Animal }
import ./lifts { Origins, asks_as_much }
import ./moves { Move, Place, moved, take_out }
import ./outline { Branch, BranchId, Outline, PenId, flatten, leftover_pen }
import ./route { ends_in, fits_way_to, pen_for }
import ./rule { Verdict }

pub data Shorter { outline: Outline, passes: Int }

// The search only proposes an order. This decides, by its rules and by sending the real herd
// through it.
pub fn shorter(current: [Branch], proposed: [Branch], animals: [Animal]) -> Shorter? {
  claim if result is some(found) {
    every animal in animals {
      ends_in(found.outline.branches, animal) == ends_in(current, animal)
    }
  }

  claim if result is some(found) {
    found.passes == gate_passes(found.outline.branches, animals)
      and found.passes < gate_passes(current, animals)
  }

  // No animal, even one that's corrected or added later, can reach a branch unless it fits every
  // rule that led there before.
  claim if result is some(found) {
    every animal: Animal {
      every id: BranchId {
        if fits_way_to(found.outline.branches, id, animal) { fits_way_to(current, id, animal) }
      }
    }
  }

  if not asks_as_much(proposed, current) { return none }
  if animals.any(animal => pen_for(proposed, animal) != pen_for(current, animal)) { return none }
  (before, after) = (flow_of(current, animals), flow_of(proposed, animals))

  // Both figures are what a counter on the gate would show.
  proof passes_match_the_gate(after, proposed, animals)
  proof passes_match_the_gate(before, current, animals)
  passes = after.passes()
  if passes < before.passes() {
    Shorter { outline: try Outline.checked(proposed), passes }
  } else {
    none
  }
}

// Animals that every branch judges alike travel together in any order, so they're tried as one.
type Group { head: Int, pen: PenId, verdicts: Map<BranchId, Verdict> }

// Show me has a lifted branch take conditions along, and a move by hand changes no rule.
type Mover = show_me | hand

pub type Search {
  // These keep the rules that they began with, however often they move.
  best: List<Branch>,
  origins: Origins,
  passes: Int,
  groups: List<Group>,
  // The branches take turns, and `idle_turns` counts those since one last moved.
  turns: Deque<BranchId>,
  idle_turns: Int = 0,
  // A move by hand may gain where none of Show me's moves do.
  pub readonly gains_by_hand: Bool = false,
}

pub fn Search.new(branches: [Branch], animals: [Animal]) -> Search {
  all = flatten(branches)
  var groups = Map<List<Verdict>, Group>(), turns = Deque<BranchId>()
  for branch in all { turns.push_back(branch.id) }
  for animal in animals {
    answers = all.map(branch => branch.rule.judge(animal))
    if edit groups.get(answers) is some(group) {
      group.head += 1
    } else {
      verdicts = Map.of(all, branch => (branch.id, branch.rule.judge(animal)))
      groups[answers] = Group { head: 1, pen: pen_for(branches, animal), verdicts }
    }
  }

  Search {
    best: branches,
    origins: Origins(branches),
    passes: flow_of(branches, animals).passes(),
    groups: groups.values(),
    turns,
  }
}

pub fn Search.is_done(self) -> Bool { @idle_turns >= @turns.size }

pub fn Search.proposal(self) -> List<Branch> { @origins.spelled_out(@best) }

// Tries the next branch in every place.
pub fn Search.take_turn(edit self) {
  id = @turns.pop_front() else return
  @turns.push_back(id)
  @idle_turns += 1
  start = copy @best
  for to in places_in(start, none) {
    order = moved(start, Move { id, to }) else continue
    @gains_by_hand = @gains_by_hand or (@passes_in(order, :hand) is some(it) and it < @passes)
    passes = @passes_in(order, :show_me) else continue
    if passes < @passes { (@best, @passes, @idle_turns) = (order, passes, 0) }
  }

  if @idle_turns == 0 { @drop_emptied(start) }
}

// Removes a branch whose last line has just moved out, unless it still does some work.
fn Search.drop_emptied(edit self, before: [Branch]) {
  for branch in flatten(before).filter(it => it.below().size == 1) {
    var order = copy @best
    removed = take_out(edit order, branch.id) else continue
    if not removed.below().is_empty() { continue }
    passes = @passes_in(order, :show_me) else continue
    if passes <= @passes { (@best, @passes) = (order, passes) }
  }
}

fn Search.passes_in(self, order: [Branch], mover: Mover) -> Int? {
  @passes_for(order, mover, [], List.filled_by(@groups.size, at => at))
}

fn places_in(branches: [Branch], parent: BranchId?) -> List<Place> {
  var places: List<Place> = [Place { parent }]
  for branch in branches { places.push(Place { parent, before: branch.id }) }
  for branch in branches {
    if branch.next is :sorts(below) { places.append(places_in(below, branch.id)) }
  }

  places
}

// The branches are under those in `path`, and `bunch` has positions in `@groups`. Returns none if
// any of them would end in another pen.
fn Search.passes_for(
  self,
  branches: [Branch],
  mover: Mover,
  path: [BranchId],
  bunch: [Int],
) -> Int? {
  carried = branches.map(branch => match mover {
    :show_me => @origins.left_behind(branch.id, path)
    :hand => List<BranchId>()
  })

  var cuts = List.filled(branches.size, List<Int>())
  for member in bunch {
    if @groups[member].taker(branches, carried) is some(at) {
      cuts[at].push(member)
    } else if @groups[member].pen != leftover_pen {
      return none
    }
  }

  var standing = bunch.sum(member => @groups[member].head), passes = 0
  for at, cut in cuts {
    head = cut.sum(member => @groups[member].head)
    passes += passes_to_cut(head, standing)
    standing -= head
    match branches[at].next {
      :pen(pen) => if cut.any(member => @groups[member].pen != pen) { return none }
      :sorts(below) => passes += try @passes_for(below, mover, path + [branches[at].id], cut)
    }
  }

  passes
}

// Each branch also asks for all that the branches `carried` with it do.
fn Group.taker(self, branches: [Branch], carried: [List<BranchId>]) -> Size? {
  for at, branch in branches {
    own = @verdicts.get(branch.id)
    if own == :no or carried[at].any(id => @verdicts.get(id) == :no) { continue }
    fits = own == :yes and carried[at].all(id => @verdicts.get(id) == :yes)
    return if fits { at } else { none }
  }

  none
}
