import ./fixtures { Mark, Twig, drawn_herd, drawn_outline, small_herd, small_outline }

test "counts flow down the outline" {
  flow = flow_of(small_outline(), small_herd().animals)
  expect (flow.head, flow.left) == (10, 1)
  expect flow.below.map(it => (it.head, it.left)) == [(4, 1), (5, 0)]
  expect flow.below.flat_map(it => it.below.map(cut => cut.head)) == [1, 2, 3, 2]
}

test "each sort costs a pass for every animal standing, and a last cut that takes all is free" {
  // Cows from 10, open from 4, bred from 3, calves from 6 and steers from 5.
  expect flow_of(small_outline(), small_herd().animals).passes() == 28
  expect flow_of(small_outline().reversed(), small_herd().animals).passes() == 27
  expect flow_of([], small_herd().animals).passes() == 0
  expect flow_of(small_outline(), []).passes() == 0
}

// Works the cattle as a crew would, with a counter on the gate.
fn clicks(branches: [Branch], bunch: [Animal]) -> Int {
  var waiting: List<Animal> = bunch, held = 0, total = 0
  for branch in branches {
    cut = waiting.filter(it => branch.rule.judge(it) == :yes)
    if not cut.is_empty() and (held > 0 or cut.size != waiting.size) {
      total += waiting.size + held
    }

    held += waiting.count(it => branch.rule.judge(it) == :cannot_tell)
    waiting.retain(it => branch.rule.judge(it) == :no)
    total += clicks(branch.below(), cut)
  }

  total
}

test "the figure is what a counter on the gate would show" (
  twigs: List<Twig>,
  marks: List<(Mark, Mark)>,
) {
  (branches, herd) = (drawn_outline(twigs), drawn_herd(marks))
  expect flow_of(branches, herd.animals).passes() == clicks(branches, herd.animals)
}
