import ./fixtures { ending, fork }
import ./moves { Move, Place, moved }

fn calves() -> List<Branch> {
  rest = Branch { id: 4, name: "The rest", rule: Rule {}, next: :pen(2) }
  [fork(1, "Class", "calf", [fork(2, "Sex", "heifer", [ending(3, "Hide", "red", 1), rest])])]
}

fn lines_after(branches: [Branch], id: BranchId, to: Place) -> List<Text> {
  order = moved(branches, Move { id, to }) else panic("the move is refused")
  lifted = Origins(branches).spelled_out(order)
  expect asks_as_much(lifted, branches)
  flatten(lifted).map(it => "{it.name}: {it.rule.describe()}")
}

test "a branch takes along the conditions of just the branches that it has left" {
  expect lines_after(calves(), 3, Place { parent: 2 }).last() == "red: hide is red"
  expect lines_after(calves(), 3, Place { parent: 1 }).last() == "red: hide is red, sex is heifer"
  expect lines_after(calves(), 3, Place {}).last()
    == "red: hide is red, sex is heifer, class is calf"
}

test "the branches under a lifted one don't repeat what it has taken along" {
  expect lines_after(calves(), 2, Place {})[1..]
    == ["heifer: sex is heifer, class is calf", "red: hide is red", "The rest: all that are left"]
}

test "a branch that goes by its rule isn't called the rest once it has conditions" {
  expect lines_after(calves(), 4, Place {}).last() == "Heifer: sex is heifer, class is calf"
}

test "a condition that the branch already has isn't repeated, whatever the order of its words" {
  inner = Branch {
    id: 2,
    name: "B",
    rule: Rule.of("Hide", :one_of(["red", "roan"])),
    next: :pen(1),
  }

  rule = each(inner.rule, Rule.of("Hide", :one_of(["roan", "red"])))
  expect lines_after([Branch { id: 1, name: "A", rule, next: :sorts([inner]) }], 2, Place {}).last()
    == "B: hide is red or roan"
}

test "conditions on pairs are taken along, and a cow's hide isn't mistaken for the animal's own" {
  var rule = Rule.in_pair()
  rule.add(Rule.word("Hide", "red", whose: :cow))
  inner = ending(2, "Hide", "red", 1)
  pairs = Branch { id: 1, name: "Pairs", rule, next: :sorts([inner]) }
  expect lines_after([pairs], 2, Place {}).last()
    == "red: hide is red, is in a pair, cow's hide is red"
  expect not asks_as_much([inner], [pairs])
}
