// What a branch takes along when Show me lifts it out of its bunch.
import ./herd { Animal }
import ./naming { goes_by_rule, name_for }
import ./outline { Branch, BranchId, flatten }
import ./route { fits_way_to }
import ./rule { Rule }

// Where each branch of an outline stands, and what it asks, before any is moved.
pub type Origins { rules: Map<BranchId, Rule>, above: Map<BranchId, List<BranchId>> }

pub fn Origins.new(branches: [Branch]) -> Origins {
  all = flatten(branches)
  var above = Map<BranchId, List<BranchId>>()
  for branch in reverse all {
    for under in flatten(branch.below()) { above.get_or_insert(under.id, []).push(branch.id) }
  }

  Origins { rules: Map.of(all, branch => (branch.id, copy branch.rule)), above }
}

// Returns the branches that one is under, nearest first.
pub fn Origins.over(self, id: BranchId) -> [BranchId] {
  if @above.get(id) is some(ids) { ids } else { [] }
}

// Returns the branches that one has been lifted out of, now that it's under those in `path`. If
// it's still in its own bunch there are none, since that bunch takes along whatever is needed.
pub fn Origins.left_behind(self, id: BranchId, path: [BranchId]) -> List<BranchId> {
  bunch = @over(id).first() else return []
  if path.has(bunch) { [] } else { @over(id).filter(it => not path.has(it)) }
}

pub fn Origins.taken_along(self, id: BranchId, path: [BranchId]) -> Rule {
  var taken = Rule {}
  for left in @left_behind(id, path) {
    taken.add(@rules.get(left) else panic("every branch has a rule"))
  }

  taken
}

// Writes what's taken along into the rules of another order of the same branches.
pub fn Origins.spelled_out(self, order: [Branch], path: [BranchId] = []) -> List<Branch> {
  var branches: List<Branch> = order
  for edit branch in branches {
    is_unnamed = goes_by_rule(branch)
    branch.rule.add(@taken_along(branch.id, path))
    if is_unnamed { branch.name = name_for(branch.rule) }
    if branch.next is :sorts(below) {
      branch.next = :sorts(@spelled_out(below, path + [branch.id]))
    }
  }

  branches
}

// Whether the way to each proposed branch asks for all that the current way to it does. Every
// animal that reaches these proposed branches is `known` to fit that rule.
pub fn asks_as_much(proposed: [Branch], current: [Branch], known: Rule = Rule {}) -> Bool {
  claim every animal: Animal {
    every id: BranchId {
      if result and known.judge(animal) == :yes and fits_way_to(proposed, id, animal) {
        fits_way_to(current, id, animal)
      }
    }
  }

  for branch in proposed {
    var asked = copy known
    asked.add(branch.rule)
    if not covers_way_to(current, branch.id, asked) { return false }
    if not asks_as_much(branch.below(), current, asked) { return false }
  }

  true
}

fn covers_way_to(branches: [Branch], id: BranchId, asked: Rule) -> Bool {
  claim every animal: Animal {
    if result and asked.judge(animal) == :yes { fits_way_to(branches, id, animal) }
  }

  for branch in branches {
    if not branch.rule.conditions.all(condition => asked.has(condition)) { continue }
    if branch.id == id or covers_way_to(branch.below(), id, asked) { return true }
  }

  false
}
