// The outline, as a tree whose branches are dragged, or moved by the keys or a menu.
import icons { Icon }
import extra/tree_view
import extra/tree_view/movable
import ../day
import ../rules/edits { Target }
import ../rules/moves { Place }
import ../rules/outline { BranchId }
import ../rules/splits { splits_of }
import ./branch_dialog { BranchDialog }
import ./branch_menu { BranchMenu, split_by }
import ./line { LineText, TopLines }
import ./tree_items { line_at, move_of }

type Popup = closed | menu(BranchId) | dialog(Target)

var selected: Text? = none
var popup = Popup.closed

fn open(id: BranchId, wanted: Popup) {
  @selected = "{id}"
  @popup = wanted
}

pub view OutlineTree() {
  live tree = tree_view.tree(
    tree_items.content,
    selected: @selected,
    selects_branches: true,
    on.select: @selected = value,
  )

  // A row's buttons go when it moves, so the focus goes back to the tree itself.
  fn close_popup() {
    @popup = :closed
    Window.focus("{@tree.id}")
  }

  <section class="outline" aria-label="Sorts">
    <News/>
    <TopLines/>
    <movable.Movable
      tree={@tree}
      label="Sorts in order"
      locked={tree_items.leftover_ids}
      on.move={if move_of(value) is some(move) { day.move_branch(move) }}
    >
      view text(row) {
        if line_at(row.id) is some(found) {
          <LineText
            line={found}
            on.dblclick={if found.branch is some(id) { open(id, :dialog(:existing(id))) }}
          />
        }
      }
      view buttons(row) {
        if row.id.to_int() is some(id) { <RowButtons id={id} name={row.label}/> }
      }
    </movable.Movable>
    <Additions/>
  </section>
  match @popup {
    :closed => {}
    :menu(id) => if outline.find(day.branches, id) is some(branch) {
      <BranchMenu
        key={id}
        branch={branch}
        on.write={@popup = :dialog(value)}
        on.close={if @popup is :menu(_) { close_popup() }}
      />
    }
    :dialog(target) => <BranchDialog
      key={target}
      target={target}
      on.save={@selected = "{value}"}
      on.close={close_popup()}
    />
  }
}

view News() {
  <p class="news" role="status">
    if day.news.is_empty() {
      <span class="muted">
        "Each line is sorted off the bunch still standing. Drag one, or press Alt+Shift and an arrow, to try another order."
      </span>
    } else {
      {day.news}
    }
  </p>
}

view RowButtons(id: BranchId, name: Str) {
  <button class="ghost edit" aria-label="Edit {name}" on.click={open(id, :dialog(:existing(id)))}>
    <Icon name={icons.pencil}/>
  </button>
  <button
    id="more-{id}"
    class="ghost"
    aria-label="More for {name}"
    aria-haspopup="menu"
    on.click={open(id, :menu(id))}
  >
    <Icon name={icons.ellipsis}/>
  </button>
}

view Additions() {
  <div class="additions row">
    if day.branches.is_empty() {
      <p>
        "There are no sorts yet. Make the first one, and then split any branch further from its ⋯ menu."
      </p>
      for i, split in splits_of(day.cattle, day.cattle) key i {
        <button on.click={split_by(none, split)}>"Split by {split.label}"</button>
      }
    }
    <button class="ghost" on.click={@popup = :dialog(:added(Place {}))}>
      <Icon name={icons.plus}/>"Add a branch"
    </button>
  </div>
}
