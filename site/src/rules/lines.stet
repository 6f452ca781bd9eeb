// The outline and its counts, laid out as the lines that are read down the page.
import ./flow { Flow, delivered, passes_above, passes_in, passes_to_cut }
import ./outline { Branch, BranchId, PenId, leftover_pen }
import ./route { Route }
import ./rule { Rule }

pub data Line {
  // This is none for the line that holds what a bunch has left over.
  branch: BranchId?,
  parent: BranchId?,
  depth: Int,
  name: Text,
  rule: Rule = Rule {},
  pen: PenId?,
  // The line takes `head` of the animals that are `standing`, and lines above it have penned
  // `done`.
  head: Int,
  standing: Int,
  done: Int,
  // Only a line that needs the gate has a number, and others that it's cut from.
  step: Int? = none,
  cut_from: Text = "",
}

pub fn Line.id(self) -> Text {
  if @branch is some(id) { "{id}" } else { "left-{@parent else 0}" }
}

pub fn Line.passes(self) -> Int {
  claim result == cost_of(figures_on(self))

  passes_to_cut(@head, @standing)
}

pub fn Line.is_end_of(self, route: Route) -> Bool {
  @branch == route.ending() and (@branch is not none or @parent == route.path.last())
}

// `flow` has to be that of these branches.
pub fn lines_of(branches: [Branch], flow: Flow) -> List<Line> {
  claim result.map(line => figures_on(line)) == listing(branches, flow, none)

  // What's read down the page adds up to the figure to beat, and to each pen's count.
  claim adds_up(result.map(line => figures_on(line)), flow)

  var lines = bunch_lines(branches, flow, none), step = 0
  for edit line in lines {
    if line.passes() == 0 { continue }
    step += 1
    line.step = step
  }

  lines
}

fn bunch_lines(branches: [Branch], flow: Flow, above: read Line?) -> List<Line> {
  require flow.pen is none and flow.below.size == branches.size
  claim result.map(line => figures_on(line)) == listing(branches, flow, above?.branch)
  claim adds_up(result.map(line => figures_on(line)), flow)

  var lines = List<Line>()
  var rest = Line {
    branch: none,
    parent: above?.branch,
    depth: (above?.depth else -1) + 1,
    name: "Left over",
    pen: leftover_pen,
    head: flow.left,
    standing: flow.head,
    done: above?.done else 0,
  }

  for at, branch in branches {
    spec so_far = lines.map(it => figures_on(it))

    invariant so_far == first_lines(branches, flow, above?.branch, at)
    invariant figures_on(rest) == left_over(flow, above?.branch, at)
    invariant so_far.sum(it => cost_of(it)) == passes_above(flow, at)
    invariant every pen: PenId {
      so_far.sum(it => head_for(it, pen)) == flow.below[..at].sum(it => delivered(it, pen))
    }

    cut = flow.below[at]
    var line = Line {
      ..rest,
      branch: branch.id,
      name: branch.name,
      rule: branch.rule,
      pen: cut.pen,
      head: cut.head,
    }

    if line.passes() > 0 { line.cut_from = name_the_rest(branches, flow, at) }
    below = if cut.pen is none { bunch_lines(branch.below(), cut, line) } else { [] }
    lines.push(line)
    lines.append(below)
    rest.standing -= cut.head
    rest.done += cut.head
  }

  if flow.left > 0 { lines.push(rest) }
  lines
}

fn name_the_rest(branches: [Branch], flow: Flow, cut: Size) -> Text {
  var names = List<Text>()
  for at in cut + 1..branches.size {
    if flow.below[at].head > 0 { names.push(branches[at].name) }
  }

  match names.size {
    0 => "the leftovers"
    1 | 2 => names.join(" and ")
    else => "the rest"
  }
}

// The rest of this file gives the claims their words.

spec data Figures { branch: BranchId?, parent: BranchId?, pen: PenId?, head: Int, standing: Int }

spec fn figures_on(line: Line) -> Figures {
  Figures {
    branch: line.branch,
    parent: line.parent,
    pen: line.pen,
    head: line.head,
    standing: line.standing,
  }
}

// Each branch has a line with its own count, followed by those under it. Any leftovers come last.
spec fn listing(branches: [Branch], flow: Flow, parent: BranchId?) -> [Figures] {
  first_lines(branches, flow, parent, branches.size) + last_line(flow, parent)
}

spec fn first_lines(branches: [Branch], flow: Flow, parent: BranchId?, count: Int) -> [Figures] {
  if not 0 < count <= branches.size or count > flow.below.size { return [] }
  at = count - 1
  cut = flow.below[at]
  id = branches[at].id
  own = Figures { ..left_over(flow, parent, at), branch: id, pen: cut.pen, head: cut.head }
  under = if cut.pen is none {
    sorts = if branches[at].next is :sorts(below) {
      first_lines(below, cut, id, below.size)
    } else {
      []
    }

    sorts + last_line(cut, id)
  } else {
    []
  }

  first_lines(branches, flow, parent, at) + [own] + under
}

spec fn last_line(flow: Flow, parent: BranchId?) -> [Figures] {
  if flow.left > 0 { [left_over(flow, parent, flow.below.size)] } else { [] }
}

spec fn left_over(flow: Flow, parent: BranchId?, cuts: Int) -> Figures {
  require 0 <= cuts <= flow.below.size

  standing = flow.head - flow.below[..cuts].sum(it => it.head)
  Figures { branch: none, parent, pen: leftover_pen, head: flow.left, standing }
}

spec fn adds_up(lines: [Figures], flow: Flow) -> Bool {
  lines.sum(it => cost_of(it)) == passes_in(flow)
    and every pen: PenId { lines.sum(it => head_for(it, pen)) == delivered(flow, pen) }
}

spec fn cost_of(line: Figures) -> Int {
  if 0 < line.head < line.standing { line.standing } else { 0 }
}

spec fn head_for(line: Figures, pen: PenId) -> Int {
  if line.pen == pen { line.head } else { 0 }
}
