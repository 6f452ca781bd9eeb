// Translates between the outline and the tree widget, whose items have text for ids.
import extra/tree_view/movable
import extra/viewers/trees
import ../day
import ../rules/lines { Line }
import ../rules/moves { Move, Place }
import ../rules/outline { BranchId }

fn item_of(line: Line) -> trees.Item {
  trees.Item { id: line.id(), label: line.name, is_branch: line.pen is none, starts_open: true }
}

pub live content = trees.from_records(day.all_lines, item_of, it => it.parent.map(id => "{id}"))
pub live leftover_ids = day.all_lines.filter(it => it.branch is none).map(it => it.id())

pub fn line_at(id: Str) -> Line? { day.all_lines.first_where(it => it.id() == id) }

// A leftover line's id isn't a number. It's always last, so a branch that's put before it goes
// last.
pub fn move_of(asked: movable.Move) -> Move? {
  to = Place { parent: asked.parent?.to_int(), before: asked.before?.to_int() }
  Move { id: try asked.id.to_int(), to }
}

// Returns none for a step that would change nothing, such as one past a leftover line.
pub fn step_of(id: BranchId, step: movable.Step) -> Move? {
  move = try move_of(try movable.move_by(@content, "{id}", step))
  if (try moves.moved(day.branches, move)) == day.branches { none } else { move }
}
