// Adding, changing, moving, splitting and removing branches.
import ./made_pens { add_pen_for, drop_pen_for, rename_pen_for, unmark_if_shared, unmark_orphans }
import ./moves { Move, Place, moved, put_in, take_out }
import ./outline { Branch, BranchId, Next, Outline, PenId }
import ./pens { Pen }
import ./plan { Plan }
import ./rule { Rule }
import ./splits { Way }

pub type Target = existing(BranchId) | added(Place)
pub type Onward = to_pen(PenId) | to_new_pen | sort_again

// Returns the branch's id. Sending a branch to a pen removes whatever was under it.
pub fn write_branch(
  edit day: Plan,
  target: Target,
  name: Str,
  rule: Rule,
  onward: Onward,
) -> BranchId {
  claim every id, pen in old day.pens {
    (target == :existing(result) and pen.made_for == result) or is_as_it_was(pen, day.pens.get(id))
  }

  // A pen that's shared is hers.
  claim if onward is :to_pen(id) and day.pens.get(id)?.made_for is some(maker) { maker == result }

  id = if target is :existing(own) { own } else { outline.unused_id(day.outline.branches) }
  if target is :added(_) { unmark_orphans(edit day, id) }
  if onward is :to_pen(chosen) { unmark_if_shared(edit day, chosen, id) }

  pen: PenId? = match onward {
    :to_pen(chosen) => chosen
    :to_new_pen => add_pen_for(edit day, id, name)
    :sort_again => none
  }

  if outline.find(day.outline.branches, id) is some(was) {
    rename_pen_for(edit day, was, name, pen)
  }

  var branches = copy day.outline.branches
  match target {
    :existing(_) => outline.update(edit branches, id, name, rule, pen)
    :added(place) => {
      next: Next = if pen is some(own) { :pen(own) } else { :sorts([]) }
      _ = put_in(edit branches, Branch { id, name, rule, next }, place)
    }
  }

  day.outline = Outline(branches)
  id
}

pub fn move_branch(edit day: Plan, move: Move) {
  claim if moved(old day.outline.branches, move) returns after {
    day.outline.branches == (after else old day.outline.branches)
  }

  day.outline = Outline(moved(day.outline.branches, move) else return)
}

pub fn remove_branch(edit day: Plan, id: BranchId) {
  // The only pens that go were made for branches that go.
  claim every pen_id, pen in old day.pens {
    day.pens.get(pen_id) == pen
      or (pen.made_for is some(maker) and outline.id_count(day.outline.branches, maker) == 0)
  }

  var branches = copy day.outline.branches
  removed = take_out(edit branches, id) else return
  day.outline = Outline(branches)
  for branch in outline.flatten([removed]) { drop_pen_for(edit day, branch) }
}

// Sorts an ending further, or starts an empty outline, with a new pen for each way.
pub fn split(edit day: Plan, within: BranchId?, ways: [Way]) {
  claim every id, pen in old day.pens {
    (within is not none and pen.made_for == within) or is_as_it_was(pen, day.pens.get(id))
  }

  if within is some(id) {
    branch = outline.find(day.outline.branches, id) else return
    _ = write_branch(edit day, :existing(id), branch.name, branch.rule, :sort_again)
    drop_pen_for(edit day, branch)
  }

  for way in ways {
    _ = write_branch(edit day, :added(Place { parent: within }), way.name, way.rule, :to_new_pen)
  }
}

// The rest of this file gives the claims their words.

// A pen may become hers, but never the page's.
spec fn is_as_it_was(was: Pen, now: Pen?) -> Bool {
  now == was or now == Pen { ..was, made_for: none }
}
