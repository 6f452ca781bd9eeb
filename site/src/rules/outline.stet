// The day's sorts, as a tree. Branches at the same indent are cut from one bunch, in order.
import json { Json }
import ./rule { Rule }

pub type BranchId = Int
pub type PenId = Int

// The pen for every animal that the outline can't place. It's always there.
pub const leftover_pen: PenId = 0

// A branch's animals either end in a pen, or are sorted again.
pub type Next = pen(id: PenId) | sorts(below: List<Branch>)

pub data Branch { id: BranchId, name: Text, rule: Rule, next: Next }
pub Branch is Json

pub fn Branch.below(self) -> [Branch] {
  match @next {
    :pen(_) => []
    :sorts(below) => below
  }
}

// Returns every branch, in the order that they're read down the page.
pub fn flatten(branches: [Branch]) -> List<Branch> {
  var all = List<Branch>()
  for branch in branches {
    all.push(branch)
    all.append(flatten(branch.below()))
  }

  all
}

pub fn find(branches: [Branch], id: BranchId) -> Branch? {
  for branch in branches {
    if branch.id == id { return branch }
    if find(branch.below(), id) is some(found) { return found }
  }

  none
}

// Puts `changed` in place of the branch that has its id.
pub fn update(edit branches: List<Branch>, changed: Branch) {
  for edit branch in branches {
    if branch.id == changed.id {
      branch = copy changed
    } else if edit branch.next is :sorts(below) {
      update(edit below, changed)
    }
  }
}

pub fn unused_id(branches: [Branch]) -> BranchId {
  (flatten(branches).map(branch => branch.id).max() else 0) + 1
}

pub fn pens_used(branches: [Branch]) -> List<PenId> {
  flatten(branches).filter_map(branch => if branch.next is :pen(id) { some(id) } else { none })
}

// No two branches, at any depth, have the same id.
pub spec fn has_own_ids(branches: [Branch]) -> Bool {
  every id: BranchId { id_count(branches, id) <= 1 }
}

// Counts the branches at any depth that have this id.
pub spec fn id_count(branches: [Branch], id: BranchId) -> Int {
  claim result >= 0

  branches.sum(branch => id_count_in(branch, id))
}

pub spec fn id_count_in(branch: Branch, id: BranchId) -> Int {
  claim result >= Int(branch.id == id)

  Int(branch.id == id) + match branch.next {
    :pen(_) => 0
    :sorts(below) => below.sum(it => id_count_in(it, id))
  }
}
