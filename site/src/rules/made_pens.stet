// The pens that the page makes for branches, and when one is renamed or removed with its branch.
// Each starts with a mark, `Pen.made_for`. It loses that for good, and is hers, once another branch
// is sent to it, or once `Plan.change_pen` renames or sizes it.
import ./naming { goes_by_rule }
import ./outline { Branch, BranchId, PenId }
import ./pens { Pen }
import ./plan { Plan }

// Returns the pen that a branch ends in, if that follows the branch.
fn following_pen(day: Plan, branch: Branch) -> PenId? {
  :pen(id) = branch.next else return none
  pen = try day.pens.get(id)

  // The mark isn't enough, since a branch can be renamed without its pen, as by a second given name
  // or by Show me. "Mothers pen" then keeps its mark, but stays when Dams is removed, and follows
  // again if Dams is named Mothers. Only the start is compared, since "Cow pen 2" follows Cow too.
  has_its_name = pen.name.starts_with(pen_name_for(branch.name))
  if pen.made_for == branch.id and has_its_name { id } else { none }
}

pub fn add_pen_for(edit day: Plan, branch: BranchId, branch_name: Str) -> PenId {
  day.add_pen(Pen { name: free_pen_name(day, branch_name), made_for: branch })
}

// A pen that was named after a rule, such as "Weight under 500 pen", mustn't go on giving an old
// one. `was` is the branch before it's rewritten with `new_name`, to end in `new_pen`.
pub fn rename_pen_for(edit day: Plan, was: Branch, new_name: Str, new_pen: PenId?) {
  id = following_pen(day, was) else return
  if new_pen != id or new_name == was.name or not goes_by_rule(was) { return }
  day.pens[id] = Pen { name: free_pen_name(day, new_name), made_for: was.id }
}

pub fn drop_pen_for(edit day: Plan, branch: Branch) {
  if following_pen(day, branch) is some(id) { day.remove_pen(id) }
}

// A pen is hers once it takes any branch but the one that it was made for.
pub fn unmark_if_shared(edit day: Plan, id: PenId, sender: BranchId) {
  if edit day.pens.get(id) is some(pen) and pen.made_for != sender { pen.made_for = none }
}

// A new branch may have the number of one that has gone, but doesn't inherit its pens.
pub fn unmark_orphans(edit day: Plan, new_branch: BranchId) {
  for _, edit pen in day.pens {
    if pen.made_for == new_branch { pen.made_for = none }
  }
}

fn pen_name_for(branch_name: Str) -> Text { "{branch_name} pen" }

fn free_pen_name(day: Plan, branch_name: Str) -> Text {
  var name = pen_name_for(branch_name), number = 1
  while day.pen_named(name) is not none {
    number += 1
    name = "{pen_name_for(branch_name)} {number}"
  }

  name
}
