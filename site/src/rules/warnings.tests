import ./fixtures {
  Mark, Twig, drawn_herd, drawn_outline, ending, paired_herd, small_herd, small_outline,
}
import ./flow { flow_of }
import ./lines { lines_of }
import ./rule { Rule }

test "leftovers are gathered by where and why they stop" {
  herd = small_herd()
  ends = herd.animals.map(it => route.pen_for(small_outline(), it))
  found = leftovers(small_outline(), herd, ends)
  expect found.map(it => "{it.within else 0} {it.reason()}: {herd.tags_of(it.members).join(" ")}")
    == ["1 missing preg: 4", "0 no branch fits: 90"]
}

test "an animal that a branch sends to the leftover pen isn't said to be missing anything" {
  (branches, herd) = ([ending(1, "Class", "bull", leftover_pen)], small_herd())
  found = leftovers(branches, herd, herd.animals.map(it => route.pen_for(branches, it)))
  expect found.map(it => "{it.members.size} {it.reason()}") == ["9 no branch fits", "1 sent here"]
}

test "each pair that's apart is warned of once, on the two lines where they end" (
  twigs: List<Twig>,
  marks: List<(Mark, Mark)>,
) {
  (branches, herd) = (drawn_outline(twigs), drawn_herd(marks))
  ends = herd.animals.map(it => route.pen_for(branches, it))
  kept = List.filled_by(marks.size, at => Link { calf: at + 1, mother: at / 2 })
  lines = lines_of(branches, flow_of(branches, herd.animals))
  found = partings(branches, herd, kept, ends)
  for link in kept {
    warned = found.filter(it => it.links.has(link))
    expect warned.size == Int(ends[link.calf] != ends[link.mother])
    for parting in warned {
      expect lines.filter(it => it.is_end_of(parting.calves)).map(it => it.pen)
        == [some(ends[link.calf])]
      expect lines.filter(it => it.is_end_of(parting.mothers)).map(it => it.pen)
        == [some(ends[link.mother])]
    }
  }
}

test "each leftover line is explained by just as many animals as it counts" (
  twigs: List<Twig>,
  marks: List<(Mark, Mark)>,
) {
  (branches, herd) = (drawn_outline(twigs), drawn_herd(marks))
  found = leftovers(branches, herd, herd.animals.map(it => route.pen_for(branches, it)))
  for line in lines_of(branches, flow_of(branches, herd.animals)) {
    if line.pen != leftover_pen { continue }
    within = if line.branch is none { line.parent } else { line.branch }
    expect found.filter(it => it.within == within).sum(it => it.members.size) == line.head
  }
}

test "a reason says whose details are missing, and names an unclear pair just once" {
  herd = paired_herd("Tag,Sex,Hide,Dam\n1,,red,\n601,,red,1\n602,steer,red,99\n603,steer,,99")
  var rule = Rule.in_pair()
  rule.add(Rule.word("Sex", "steer", whose: :calf))
  rule.add(Rule.word("Sex", "steer", whose: :cow))
  rule.add(Rule.word("Hide", "red"))
  found = leftovers([Branch { id: 1, name: "", rule, next: :pen(1) }], herd, [leftover_pen; 4])
  expect found.map(it => "{it.members.size} {it.reason()}")
    == ["2 missing calf's sex and cow's sex", "1 pair unclear", "1 pair unclear and missing hide"]
  expect found.map(it => it.is_pair_unclear()) == [false, true, true]
}
