// Moving a branch, with everything under it.
import ./outline { Branch, BranchId, PenId }
import ./rule { Rule }

// A place is inside `parent` or at the top, and just ahead of `before` or last.
pub data Place { parent: BranchId? = none, before: BranchId? = none }
pub data Move { id: BranchId, to: Place }

// Returns none if there's no such branch, or if the place is in a pen or inside the branch itself.
pub fn moved(branches: [Branch], move: Move) -> List<Branch>? {
  // The branch arrives exactly as it was, with all that was under it in the same order.
  claim if result is some(after) {
    any branch: Branch {
      branch.id == move.id and holds(branches, branch) and holds(after, branch)
    }
  }

  // No line is lost, repeated or reworded, and every other line keeps its parent.
  claim if result is some(after) {
    every line: Line {
      copies(after, none, move.id, line) == copies(branches, none, move.id, line)
    }
  }

  var rest: List<Branch> = branches
  branch = try take_out(edit rest, move.id)
  if not put_in(edit rest, branch, move.to) { return none }
  rest
}

pub fn take_out(edit branches: List<Branch>, id: BranchId) -> Branch? {
  claim if result is none { identical(branches, old branches) }
  claim if result is some(taken) { taken.id == id and holds(old branches, taken) }
  claim if result is some(taken) {
    every parent: BranchId? {
      every line: Line {
        copies(old branches, parent, id, line)
          == copies(branches, parent, id, line) + copies_in(taken, none, id, line)
      }
    }
  }

  for at in 0..branches.size {
    if branches[at].id == id { return branches.remove(at) }
    :sorts(below) = edit branches[at].next else continue
    taken = take_out(edit below, id) else continue
    proof changed_below(old branches, branches, at, id)
    return taken
  }

  none
}

// Returns false, and changes nothing, if the place's parent is missing or is a pen.
pub fn put_in(edit branches: List<Branch>, branch: Branch, place: Place) -> Bool {
  claim if result { holds(branches, branch) } else { identical(branches, old branches) }
  claim if result {
    every parent: BranchId? {
      every line: Line {
        copies(branches, parent, branch.id, line)
          == copies(old branches, parent, branch.id, line)
            + copies_in(branch, none, branch.id, line)
      }
    }
  }

  if place.parent is none {
    branches.insert(
      branches.find_where(it => it.id == place.before) else branches.size,
      copy branch,
    )
    return true
  }

  for at in 0..branches.size {
    invariant identical(branches, old branches)

    within = if branches[at].id == place.parent { Place { before: place.before } } else { place }
    :sorts(below) = edit branches[at].next else continue
    if not put_in(edit below, branch, within) { continue }
    proof changed_below(old branches, branches, at, branch.id)
    return true
  }

  false
}

// The rest of this file gives the claims their words.

spec fn holds(branches: [Branch], wanted: Branch) -> Bool {
  any branch in branches {
    identical(branch, wanted) or (branch.next is :sorts(below) and holds(below, wanted))
  }
}

// What one line of the outline says, and which line it's under.
data Line { id: BranchId, name: Text, rule: Rule, pen: PenId?, parent: BranchId? }

// Counts the times that a line appears at any depth. The parent of the `moving` line is ignored.
spec fn copies(branches: [Branch], parent: BranchId?, moving: BranchId, line: Line) -> Int {
  branches.sum(branch => copies_in(branch, parent, moving, line))
}

spec fn copies_in(branch: Branch, parent: BranchId?, moving: BranchId, line: Line) -> Int {
  is_alike = branch.id == line.id
    and branch.name == line.name
    and identical(branch.rule, line.rule)
    and (branch.id == moving or parent == line.parent)
  match branch.next {
    :pen(pen) => Int(is_alike and line.pen == pen)
    :sorts(below) =>
      Int(is_alike and line.pen is none) + below.sum(it => copies_in(it, branch.id, moving, line))
  }
}

// A change under one branch changes the whole outline's counts by just as much.
proof fn changed_below(was: [Branch], now: [Branch], at: Int, moving: BranchId) {
  require 0 <= at < was.size and was.size == now.size
  require was[at].next is :sorts(_) and now[at].next is :sorts(_)
  require identical(now, was.with_item_at(at, Branch { ..was[at], next: now[at].next }))
  claim every parent: BranchId? {
    every line: Line {
      copies(now, parent, moving, line) - copies(was, parent, moving, line)
        == copies(now[at].below(), was[at].id, moving, line)
          - copies(was[at].below(), was[at].id, moving, line)
    }
  }
}
