// The outline and its counts, laid out as the lines that are read down the page.
import ./flow { Flow, passes_to_cut }
import ./outline { Branch, BranchId, PenId, leftover_pen }
import ./route { Route }
import ./rule { Rule }

pub data Line {
  // This is none for the line that holds what a bunch has left over.
  branch: BranchId?,
  parent: BranchId?,
  depth: Int,
  name: Text,
  rule: Rule = Rule {},
  pen: PenId?,
  // The line takes `head` of the animals that are `standing`, and lines above it have penned
  // `done`.
  head: Int,
  standing: Int,
  done: Int,
  // Only a line that needs the gate has a number, and others that it's cut from.
  step: Int? = none,
  cut_from: Text = "",
}

pub fn Line.id(self) -> Text {
  if @branch is some(id) { "{id}" } else { "left-{@parent else 0}" }
}

pub fn Line.passes(self) -> Int { passes_to_cut(@head, @standing) }

pub fn Line.is_end_of(self, route: Route) -> Bool {
  @branch == route.ending() and (@branch is not none or @parent == route.path.last())
}

// `flow` has to be that of these branches.
pub fn lines_of(branches: [Branch], flow: Flow) -> List<Line> {
  var lines = bunch_lines(branches, flow, none), step = 0
  for edit line in lines {
    if line.passes() == 0 { continue }
    step += 1
    line.step = step
  }

  lines
}

fn bunch_lines(branches: [Branch], flow: Flow, above: read Line?) -> List<Line> {
  var lines = List<Line>()
  var rest = Line {
    branch: none,
    parent: above?.branch,
    depth: (above?.depth else -1) + 1,
    name: "Left over",
    pen: leftover_pen,
    head: flow.left,
    standing: flow.head,
    done: above?.done else 0,
  }

  for at, branch in branches {
    cut = flow.below[at]
    var line = Line {
      ..rest,
      branch: branch.id,
      name: branch.name,
      rule: branch.rule,
      pen: cut.pen,
      head: cut.head,
    }

    if line.passes() > 0 { line.cut_from = name_the_rest(branches, flow, at) }
    below = if cut.pen is none { bunch_lines(branch.below(), cut, line) } else { [] }
    lines.push(line)
    lines.append(below)
    rest.standing -= cut.head
    rest.done += cut.head
  }

  if flow.left > 0 { lines.push(rest) }
  lines
}

fn name_the_rest(branches: [Branch], flow: Flow, cut: Size) -> Text {
  var names = List<Text>()
  for at in cut + 1..branches.size {
    if flow.below[at].head > 0 { names.push(branches[at].name) }
  }

  match names.size {
    0 => "the leftovers"
    1 | 2 => names.join(" and ")
    else => "the rest"
  }
}
