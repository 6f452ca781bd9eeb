// The outline, as a tree whose branches are dragged, or moved by the keys or a menu.
import icons { Icon }
import extra/tree_view
import extra/tree_view/movable
import extra/viewers/trees
import widgets/menus
import ../day
import ../rules/lines { Line }
import ../rules/moves { Move, Place }
import ../rules/outline { BranchId }
import ./line { LineText, TopLines }

fn item_of(line: Line) -> trees.Item {
  trees.Item { id: line.id(), label: line.name, is_branch: line.pen is none, starts_open: true }
}

live content = trees.from_records(day.all_lines, item_of, it => it.parent.map(id => "{id}"))
live leftover_ids = day.all_lines.filter(it => it.branch is none).map(it => it.id())

fn line_at(id: Str) -> Line? { day.all_lines.first_where(it => it.id() == id) }

// A leftover line's id isn't a number. It's always last, so a branch that's put before it goes
// last.
fn move_of(asked: movable.Move) -> Move? {
  to = Place { parent: asked.parent?.to_int(), before: asked.before?.to_int() }
  Move { id: try asked.id.to_int(), to }
}

pub view OutlineTree() {
  var selected: Text? = none
  var menu_for: BranchId? = none
  live tree = tree_view.tree(
    @content,
    selected: @selected,
    selects_branches: true,
    on.select: @selected = value,
  )

  fn go_to(row: tree_view.Row) {
    @selected = row.id
    @tree.go_to(row.position)
  }

  // A row's buttons go when it moves, so the focus goes back to the tree itself.
  fn close_popups() {
    @menu_for = none
    Window.focus("{@tree.id}")
  }

  <section class="outline" aria-label="Sorts">
    <News/>
    <TopLines/>
    <movable.Movable
      tree={@tree}
      label="Sorts in order"
      locked={@leftover_ids}
      on.move={if move_of(value) is some(move) { day.move_branch(move) }}
    >
      view text(row) {
        if line_at(row.id) is some(found) { <LineText line={found}/> }
      }
      view buttons(row) {
        if row.id.to_int() is some(id) {
          <button
            id="more-{id}"
            class="ghost"
            aria-label="More for {row.label}"
            aria-haspopup="menu"
            on.click={
              go_to(row)
              @menu_for = id
            }
          >
            <Icon name={icons.ellipsis}/>
          </button>
        }
      }
    </movable.Movable>
  </section>
  if @menu_for is some(id) {
    <BranchMenu key={id} id={id} on.close={close_popups()}/>
  }
}

view News() {
  <p class="news" role="status">
    if day.news.is_empty() {
      <span class="muted">
        "Each line is cut from the bunch still standing. Drag one, or press Alt+Shift and an arrow, to try another order."
      </span>
    } else {
      {day.news}
    }
  </p>
}

view BranchMenu(id: BranchId, on.close) {
  <menus.ContextMenu
    anchor={:element("#more-{id}")}
    popup_label={day.branch_name(id)}
    on.close={on.close()}
  >
    <MoveItem id={id} step={:up} label="Move up"/>
    <MoveItem id={id} step={:down} label="Move down"/>
    <MoveItem id={id} step={:inward} label="Move into the branch above"/>
    <MoveItem id={id} step={:outward} label="Move out of its branch"/>
  </menus.ContextMenu>
}

view MoveItem(id: BranchId, step: movable.Step, label: Str) {
  live move = step_of(id, step)

  <menus.MenuItem disabled={@move is none} on.click={day.move_branch(copy (@move else return))}>
    {label}
  </menus.MenuItem>
}

// Returns none for a step that would change nothing, such as one past a leftover line.
fn step_of(id: BranchId, step: movable.Step) -> Move? {
  move = try move_of(try movable.move_by(@content, "{id}", step))
  if (try moves.moved(day.branches, move)) == day.branches { none } else { move }
}
