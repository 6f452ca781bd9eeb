// Adding, changing, moving, splitting and removing branches.
import ./moves { Move, Place, moved, put_in, take_out }
import ./naming { goes_by_rule }
import ./outline { Branch, BranchId, Next, Outline, PenId }
import ./pens { Pen }
import ./plan { Plan }
import ./rule { Rule }
import ./splits { Way }

pub type Target = existing(BranchId) | added(Place)
pub type Onward = to_pen(PenId) | to_new_pen | sort_again

// Returns the branch's id. Sending a branch to a pen removes whatever was under it.
pub fn write_branch(
  edit day: Plan,
  target: Target,
  name: Str,
  rule: Rule,
  onward: Onward,
) -> BranchId {
  claim every id, pen in old day.pens {
    (target == :existing(result) and pen.made_for == result) or is_as_it_was(pen, day.pens.get(id))
  }

  // A pen that's shared is hers.
  claim if onward is :to_pen(id) and day.pens.get(id)?.made_for is some(maker) { maker == result }

  id = if target is :existing(own) { own } else { outline.unused_id(day.outline.branches) }

  for other, edit pen in day.pens {
    // A new branch may have the number of one that has gone, but doesn't inherit its pens.
    is_orphan = pen.made_for == id and target is :added(_)
    is_shared = pen.made_for != id and onward == :to_pen(other)
    if is_orphan or is_shared { pen.made_for = none }
  }

  pen: PenId? = match onward {
    :to_pen(chosen) => chosen
    :to_new_pen => day.add_pen(Pen { name: free_pen_name(day, name), made_for: id })
    :sort_again => none
  }

  if outline.find(day.outline.branches, id) is some(was)
      and pen is some(kept)
      and was.next == :pen(kept) {
    rename_pen_for(edit day, was, name)
  }

  var branches = copy day.outline.branches
  match target {
    :existing(_) => outline.update(edit branches, id, name, rule, pen)
    :added(place) => {
      next: Next = if pen is some(own) { :pen(own) } else { :sorts([]) }
      _ = put_in(edit branches, Branch { id, name, rule, next }, place)
    }
  }

  day.outline = Outline(branches)
  id
}

fn free_pen_name(day: Plan, branch_name: Str) -> Text {
  var name = "{branch_name} pen", number = 1
  while day.pen_named(name) is not none {
    number += 1
    name = "{branch_name} pen {number}"
  }

  name
}

// A pen that was named after a rule, such as "Weight under 500 pen", mustn't go on giving an old
// one.
fn rename_pen_for(edit day: Plan, was: Branch, new_name: Str) {
  if new_name == was.name or not goes_by_rule(was) { return }
  id = pen_made_for(day, was) else return
  day.pens[id] = Pen { name: free_pen_name(day, new_name), made_for: was.id }
}

fn drop_pen_for(edit day: Plan, branch: Branch) {
  if pen_made_for(day, branch) is some(id) { day.remove_pen(id) }
}

// Returns the pen that a branch ends in, if the page made it for that one and it still has its
// name.
fn pen_made_for(day: Plan, branch: Branch) -> PenId? {
  :pen(id) = branch.next else return none
  pen = try day.pens.get(id)
  if pen.made_for == branch.id and pen.name.starts_with("{branch.name} pen") { id } else { none }
}

// A pen may become hers, but never the page's.
spec fn is_as_it_was(was: Pen, now: Pen?) -> Bool {
  now == was or now == Pen { ..was, made_for: none }
}

pub fn move_branch(edit day: Plan, move: Move) {
  claim if moved(old day.outline.branches, move) returns after {
    day.outline.branches == (after else old day.outline.branches)
  }

  day.outline = Outline(moved(day.outline.branches, move) else return)
}

pub fn remove_branch(edit day: Plan, id: BranchId) {
  // The only pens that go were made for branches that go.
  claim every pen_id, pen in old day.pens {
    day.pens.get(pen_id) == pen
      or (pen.made_for is some(maker) and outline.id_count(day.outline.branches, maker) == 0)
  }

  var branches = copy day.outline.branches
  removed = take_out(edit branches, id) else return
  day.outline = Outline(branches)
  for branch in outline.flatten([removed]) { drop_pen_for(edit day, branch) }
}

// Sorts an ending further, or starts an empty outline, with a new pen for each way.
pub fn split(edit day: Plan, within: BranchId?, ways: [Way]) {
  claim every id, pen in old day.pens {
    (within is not none and pen.made_for == within) or is_as_it_was(pen, day.pens.get(id))
  }

  if within is some(id) {
    branch = outline.find(day.outline.branches, id) else return
    _ = write_branch(edit day, :existing(id), branch.name, branch.rule, :sort_again)
    drop_pen_for(edit day, branch)
  }

  for way in ways {
    _ = write_branch(edit day, :added(Place { parent: within }), way.name, way.rule, :to_new_pen)
  }
}
