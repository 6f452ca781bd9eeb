import ./outline

fn ending(id: Int) -> Branch { Branch { id, name: "{id}", rule: Rule {}, next: :pen(id) } }

fn fork(id: Int, take below: List<Branch>) -> Branch {
  Branch { ..ending(id), next: :sorts(below) }
}

fn sketch(branches: [Branch]) -> Text {
  branches
    .map(it => if it.next is :sorts(below) { "{it.id}({sketch(below)})" } else { "{it.id}" })
    .join(" ")
}

fn tree() -> List<Branch> {
  [fork(1, [ending(2), fork(3, [ending(4), ending(5)])]), fork(6, [ending(7)])]
}

fn after(id: Int, parent: Int?, before: Int?) -> Text? {
  sketch(try moved(tree(), Move { id, to: Place { parent, before } }))
}

test "a branch lands where it's put, with all that's under it" {
  expect after(6, none, 1) == "6(7) 1(2 3(4 5))"
  expect after(3, none, none) == "1(2) 6(7) 3(4 5)"
  expect after(3, 6, 7) == "1(2) 6(3(4 5) 7)"
  expect after(6, 3, 5) == "1(2 3(4 6(7) 5))"
  expect after(7, 1, none) == "1(2 3(4 5) 7) 6()"
}

test "a move is refused only if it's into a pen, into itself or of nothing" {
  (id, parent) = (each(1..9), each(1..9))
  inside = if outline.find(tree(), id) is some(branch) {
    outline.flatten([branch])
  } else {
    outline.flatten(tree())
  }

  is_possible = parent is 1 | 3 | 6 and not inside.any(it => it.id == parent)
  expect (after(id, parent, none) is not none) == is_possible
}

test "a branch that's put ahead of itself isn't sent to the end" { expect after(2, 1, 2) is none }
