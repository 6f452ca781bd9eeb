// The day's sorts, as a tree. Branches at the same indent are cut from one bunch, in order.
import json { Json }
import ./rule { Rule }

pub type BranchId = Int
pub type PenId = Int

// The pen for every animal that the outline can't place. It's always there.
pub const leftover_pen: PenId = 0

// A branch's animals either end in a pen, or are sorted again.
pub type Next = pen(id: PenId) | sorts(below: List<Branch>)

pub data Branch { id: BranchId, name: Text, rule: Rule, next: Next }
pub Branch is Json

// Moving, editing and the warnings all find a branch by its id, so no two may share one.
pub type Outline { pub readonly branches: List<Branch> }
  claim has_own_ids(@branches)

pub fn Outline.new(take branches: List<Branch>) -> Outline {
  proved require has_own_ids(branches)

  Outline { branches }
}

// This is for branches that aren't proved to have their own ids, such as the search proposes.
pub fn Outline.checked(take branches: List<Branch>) -> Outline? {
  if repeats_no_id(branches) { Outline { branches } } else { none }
}

pub Outline is StandIn {
  fn stand_in(self) -> List<Branch> { copy @branches }
  fn from_stand_in(take branches: List<Branch>) -> Outline? {
    if not repeats_no_id(branches) { _ = renumber(edit branches, 1) }
    Outline { branches }
  }
}

// Mends a saved plan that has been tampered with. Returns the next id that's free.
fn renumber(edit branches: List<Branch>, first: BranchId) -> BranchId {
  claim result >= first
    and every id: BranchId { id_count(branches, id) == Int(first <= id < result) }

  var free = first
  for at in 0..branches.size {
    invariant every id: BranchId { id_count(branches[..at], id) == Int(first <= id < free) }

    branches[at].id = free
    free += 1
    if edit branches[at].next is :sorts(below) { free = renumber(edit below, free) }
  }

  free
}

pub fn Branch.below(self) -> [Branch] {
  match @next {
    :pen(_) => []
    :sorts(below) => below
  }
}

// Returns every branch, in the order that they're read down the page.
pub fn flatten(branches: [Branch]) -> List<Branch> {
  claim every id: BranchId { result.count(it => it.id == id) == id_count(branches, id) }

  var all = List<Branch>()
  for branch in branches {
    all.push(branch)
    all.append(flatten(branch.below()))
  }

  all
}

pub fn find(branches: [Branch], id: BranchId) -> Branch? {
  claim if result is some(found) { found.id == id } else { id_count(branches, id) == 0 }

  for branch in branches {
    if branch.id == id { return branch }
    if find(branch.below(), id) is some(found) { return found }
  }

  none
}

// With no `pen`, the branch sorts again, and keeps whatever is under it.
pub fn update(edit branches: List<Branch>, id: BranchId, name: Str, rule: Rule, pen: PenId?) {
  claim every other: BranchId { id_count(branches, other) <= id_count(old branches, other) }

  for at in 0..branches.size {
    if branches[at].id == id {
      next: Next = if pen is some(own) { :pen(own) } else { :sorts(branches[at].below()) }
      branches[at] = Branch { id, name, rule: copy rule, next }
    } else if edit branches[at].next is :sorts(below) {
      update(edit below, id, name, rule, pen)
    }
  }
}

pub fn unused_id(branches: [Branch]) -> BranchId {
  claim id_count(branches, result) == 0

  (flatten(branches).map(branch => branch.id).max() else 0) + 1
}

fn repeats_no_id(branches: [Branch]) -> Bool {
  claim result == has_own_ids(branches)

  all = flatten(branches)
  all.all(branch => all.count(it => it.id == branch.id) <= 1)
}

pub fn pens_used(branches: [Branch]) -> List<PenId> {
  flatten(branches).filter_map(branch => if branch.next is :pen(id) { some(id) } else { none })
}

// No two branches, at any depth, have the same id.
pub spec fn has_own_ids(branches: [Branch]) -> Bool {
  every id: BranchId { id_count(branches, id) <= 1 }
}

// Counts the branches at any depth that have this id.
pub spec fn id_count(branches: [Branch], id: BranchId) -> Int {
  claim result >= 0

  branches.sum(branch => id_count_in(branch, id))
}

pub spec fn id_count_in(branch: Branch, id: BranchId) -> Int {
  claim result >= Int(branch.id == id)

  Int(branch.id == id) + match branch.next {
    :pen(_) => 0
    :sorts(below) => below.sum(it => id_count_in(it, id))
  }
}
