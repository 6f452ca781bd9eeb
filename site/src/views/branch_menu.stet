// The menu of things to do with a branch.
import extra/tree_view/movable
import widgets/menus
import ../day
import ../rules/edits { Target }
import ../rules/moves { Place }
import ../rules/outline { Branch, BranchId }
import ../rules/splits { Split, bunch_in, splits_of }
import ./tree_items { line_at, step_of }

// `on.write` asks for the dialog that writes a branch.
pub view BranchMenu(branch: Branch, on.write: Target, on.close) {
  id = branch.id

  <menus.ContextMenu
    anchor={:element("#more-{id}")}
    popup_label={branch.name}
    on.close={on.close()}
  >
    <menus.MenuItem on.click={on.write(:existing(id))}>"Edit"</menus.MenuItem>
    <menus.MenuItem
      on.click={on.write(:added(Place { parent: line_at("{id}")?.parent, before: id }))}
    >
      "Add a branch above"
    </menus.MenuItem>
    if branch.next is :sorts(_) {
      <menus.MenuItem on.click={on.write(:added(Place { parent: id }))}>
        "Add a branch inside"
      </menus.MenuItem>
    }
    if branch.below().is_empty() {
      for i, split in splits_of(bunch_in(day.branches, day.cattle, id), day.cattle) key i {
        <menus.MenuItem on.click={split_by(id, split)}>"Split by {split.label}"</menus.MenuItem>
      }
    }
    <hr/>
    <MoveItem id={id} step={:up} label="Move up"/>
    <MoveItem id={id} step={:down} label="Move down"/>
    <MoveItem id={id} step={:inward} label="Move into the branch above"/>
    <MoveItem id={id} step={:outward} label="Move out of its branch"/>
    <hr/>
    <menus.MenuItem
      on.click={day.change("Removed {branch.name}", it => edits.remove_branch(edit it, id))}
    >
      if branch.below().is_empty() { "Remove" } else { "Remove, with all under it" }
    </menus.MenuItem>
  </menus.ContextMenu>
}

pub fn split_by(within: BranchId?, split: Split) {
  day.change("Split by {split.label}", it => edits.split(edit it, within, split.ways))
}

view MoveItem(id: BranchId, step: movable.Step, label: Str) {
  live move = step_of(id, step)

  <menus.MenuItem disabled={@move is none} on.click={day.move_branch(copy (@move else return))}>
    {label}
  </menus.MenuItem>
}
