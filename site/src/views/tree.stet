// The outline, as a tree.
import extra/tree_view
import extra/tree_view/movable
import extra/viewers/trees
import ../day
import ../rules/lines { Line }
import ./line { LineText, TopLines }

fn item_of(line: Line) -> trees.Item {
  trees.Item { id: line.id(), label: line.name, is_branch: line.pen is none, starts_open: true }
}

live content = trees.from_records(day.all_lines, item_of, it => it.parent.map(id => "{id}"))

fn line_at(id: Str) -> Line? { day.all_lines.first_where(it => it.id() == id) }

pub view OutlineTree() {
  var selected: Text? = none
  live tree = tree_view.tree(
    @content,
    selected: @selected,
    selects_branches: true,
    on.select: @selected = value,
  )

  <div class="outline">
    <TopLines/>
    <movable.Movable tree={@tree} label="Outline" on.move={}>
      view text(row) {
        if line_at(row.id) is some(found) { <LineText line={found}/> }
      }
    </movable.Movable>
  </div>
}
