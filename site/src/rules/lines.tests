import ./fixtures { Mark, Twig, drawn_herd, drawn_outline, small_herd, small_outline }

test "lines are numbered where they need the gate, and leftovers get lines of their own" {
  lines = lines_of(small_outline(), flow.flow_of(small_outline(), small_herd().animals))
  expect lines.map(
    it => "{it.step else 0} {it.name} {it.head}/{it.standing} @{it.done} {it.cut_from}"
  )
    == [
      "1 cow 4/10 @0 calf",
      "2 open 1/4 @0 bred",
      "3 bred 2/3 @1 the leftovers",
      "0 Left over 1/1 @3 ",
      "4 calf 5/6 @4 the leftovers",
      "5 steer 3/5 @4 heifer",
      "0 heifer 2/2 @7 ",
      "0 Left over 1/1 @9 ",
    ]
}

test "the lines add up, in head and in passes" (twigs: List<Twig>, marks: List<(Mark, Mark)>) {
  branches = drawn_outline(twigs)
  counts = flow.flow_of(branches, drawn_herd(marks).animals)
  lines = lines_of(branches, counts)
  expect lines.sum(it => it.passes()) == counts.passes()
  expect lines.filter(it => it.parent is none).sum(it => it.head) == marks.size + 1
  for line in lines.filter(it => it.pen is none) {
    expect lines.filter(it => it.parent == line.branch).sum(it => it.head) == line.head
  }
}
