// Moving a branch, with everything under it.
import ./outline { Branch, BranchId, PenId, has_own_ids, id_count, id_count_in }
import ./rule { Rule }

// A place is inside `parent` or at the top, and just ahead of `before` or last.
pub data Place { parent: BranchId? = none, before: BranchId? = none }
pub data Move { id: BranchId, to: Place }

// Returns none if there's no such branch, or if the place is in a pen, inside the branch itself or
// just ahead of it.
pub fn moved(branches: [Branch], move: Move) -> List<Branch>? {
  // The branch arrives exactly as it was, with all that was under it in the same order.
  claim if result is some(after) {
    any branch: Branch {
      branch.id == move.id and holds(branches, branch) and holds(after, branch)
    }
  }

  // No line is lost, repeated or reworded, and every other line keeps its parent.
  claim if result is some(after) {
    every line: PlacedBranch {
      copies(after, none, move.id, line) == copies(branches, none, move.id, line)
    }
  }

  // It lands where it was put, and the other lines stay in their order.
  claim if result is some(after) {
    sits_at(after, move.id, move.to) and others(after, move.id) == others(branches, move.id)
  }

  claim if result is some(after) {
    every id: BranchId { id_count(after, id) == id_count(branches, id) }
  }

  // No move is refused that could be made.
  claim if has_own_ids(branches) {
    (result is not none)
      == (id_count(branches, move.id) == 1
        and move.to.before != move.id
        and is_open(branches, move.id, move.to))
  }

  if move.to.before == move.id { return none }
  var rest: List<Branch> = branches
  branch = try take_out(edit rest, move.id)
  if not put_in(edit rest, branch, move.to) { return none }
  rest
}

pub fn take_out(edit branches: List<Branch>, id: BranchId) -> Branch? {
  claim if result is none { identical(branches, old branches) }
  claim if result is some(taken) { taken.id == id and holds(old branches, taken) }
  claim if result is some(taken) {
    every parent: BranchId? {
      every line: PlacedBranch {
        copies(old branches, parent, id, line)
          == copies(branches, parent, id, line) + copies_in(taken, none, id, line)
      }
    }
  }

  claim (result is none) == (id_count(old branches, id) == 0)
  claim others(branches, id) == others(old branches, id)
  claim if result is some(taken) {
    every other: BranchId {
      id_count(old branches, other) == id_count(branches, other) + id_count_in(taken, other)
    }
  }

  for at in 0..branches.size {
    invariant identical(branches, old branches) and id_count(branches[..at], id) == 0

    if branches[at].id == id { return branches.remove(at) }
    :sorts(below) = edit branches[at].next else continue
    taken = take_out(edit below, id) else continue
    proof changed_below(old branches, branches, at, id)
    return taken
  }

  none
}

// Returns false, and changes nothing, if the place's parent is missing or is a pen.
pub fn put_in(edit branches: List<Branch>, branch: Branch, place: Place) -> Bool {
  claim if result { holds(branches, branch) } else { identical(branches, old branches) }
  claim if result {
    every parent: BranchId? {
      every line: PlacedBranch {
        copies(branches, parent, branch.id, line)
          == copies(old branches, parent, branch.id, line)
            + copies_in(branch, none, branch.id, line)
      }
    }
  }

  claim if result { sits_at(branches, branch.id, place) }
  claim others(branches, branch.id) == others(old branches, branch.id)
  claim if id_count(old branches, branch.id) == 0 {
    result == is_open(old branches, branch.id, place)
  }

  claim if result {
    every id: BranchId {
      id_count(branches, id) == id_count(old branches, id) + id_count_in(branch, id)
    }
  }

  if place.parent is none {
    branches.insert(
      branches.find_where(it => it.id == place.before) else branches.size,
      copy branch,
    )
    return true
  }

  for at in 0..branches.size {
    invariant identical(branches, old branches)

    within = if branches[at].id == place.parent { Place { before: place.before } } else { place }
    :sorts(below) = edit branches[at].next else continue
    if not put_in(edit below, branch, within) { continue }
    proof changed_below(old branches, branches, at, branch.id)
    return true
  }

  false
}

// The rest of this file gives the claims their words.

spec fn holds(branches: [Branch], wanted: Branch) -> Bool {
  any branch in branches {
    identical(branch, wanted) or (branch.next is :sorts(below) and holds(below, wanted))
  }
}

// Whether the branch is directly inside the place's parent, and at that spot among its neighbors.
spec fn sits_at(branches: [Branch], id: BranchId, place: Place) -> Bool {
  if place.parent is none { return is_just_ahead(branches, id, place.before) }
  any branch in branches {
    branch.next is :sorts(below)
      and if branch.id == place.parent {
        is_just_ahead(below, id, place.before)
      } else {
        sits_at(below, id, place)
      }
  }
}

// It's last if none of its neighbors is `before`.
spec fn is_just_ahead(neighbors: [Branch], id: BranchId, before: BranchId?) -> Bool {
  any at, branch in neighbors {
    branch.id == id
      and if neighbors.get(at + 1) is some(next) {
        next.id == before
      } else {
        every earlier in neighbors[..at] { earlier.id != before }
      }
  }
}

data Other { id: BranchId, is_fork: Bool }

// The lines as they're read down the page, without the `moving` one and those under it.
spec fn others(branches: [Branch], moving: BranchId) -> [Other] {
  branches.flat_map(branch => others_in(branch, moving))
}

spec fn others_in(branch: Branch, moving: BranchId) -> [Other] {
  if branch.id == moving { return [] }
  match branch.next {
    :pen(_) => [Other { id: branch.id, is_fork: false }]
    :sorts(below) =>
      [Other { id: branch.id, is_fork: true }] + below.flat_map(it => others_in(it, moving))
  }
}

// Whether the place is at the top, or in a branch that sorts again and isn't itself being moved.
spec fn is_open(branches: [Branch], moving: BranchId, place: Place) -> Bool {
  id = place.parent else return true
  others(branches, moving).has(Other { id, is_fork: true })
}

// What one line of the outline says, and which line it's under.
data PlacedBranch { id: BranchId, name: Text, rule: Rule, pen: PenId?, parent: BranchId? }

// Counts the times that a line appears at any depth. The parent of the `moving` line is ignored.
spec fn copies(branches: [Branch], parent: BranchId?, moving: BranchId, line: PlacedBranch) -> Int {
  branches.sum(branch => copies_in(branch, parent, moving, line))
}

spec fn copies_in(branch: Branch, parent: BranchId?, moving: BranchId, line: PlacedBranch) -> Int {
  is_alike = branch.id == line.id
    and branch.name == line.name
    and identical(branch.rule, line.rule)
    and (branch.id == moving or parent == line.parent)
  match branch.next {
    :pen(pen) => Int(is_alike and line.pen == pen)
    :sorts(below) =>
      Int(is_alike and line.pen is none) + below.sum(it => copies_in(it, branch.id, moving, line))
  }
}

// A change under one branch changes the whole outline's counts by just as much.
proof fn changed_below(was: [Branch], now: [Branch], at: Int, moving: BranchId) {
  require 0 <= at < was.size and was.size == now.size
  require was[at].next is :sorts(_) and now[at].next is :sorts(_)
  require identical(now, was.with_item_at(at, Branch { ..was[at], next: now[at].next }))
  claim every parent: BranchId? {
    every line: PlacedBranch {
      copies(now, parent, moving, line) - copies(was, parent, moving, line)
        == copies(now[at].below(), was[at].id, moving, line)
          - copies(was[at].below(), was[at].id, moving, line)
    }
  }
}
