import ./fixtures { Mark, Twig, drawn_herd, drawn_outline, small_herd, small_outline }
import ./rule { Rule }

fn searched(branches: [Branch], animals: [Animal]) -> Search {
  var search = Search(branches, animals)
  while not search.is_done() { search.take_turn() }
  search
}

test "the larger bunches are cut first, and a sort that isn't needed is dropped" {
  best = searched(small_outline(), small_herd().animals).proposal()
  expect flatten(best).map(it => copy it.name) == ["calf", "steer", "heifer", "bred", "open"]

  // That's calves from 10, steers from 5, bred from 5 and open from 3.
  expect shorter(small_outline(), best, small_herd().animals)?.passes == 23
}

test "an order that's no shorter, or that changes a pen, is turned down" {
  expect shorter(small_outline(), small_outline(), small_herd().animals) is none
  expect shorter(small_outline(), small_outline()[..1], small_herd().animals) is none
}

test "the search counts as the outline does, and leaves no single move that would gain" (
  twigs: List<Twig>,
  marks: List<(Mark, Mark)>,
) {
  (branches, herd) = (drawn_outline(twigs[..min(twigs.size, 8)]), drawn_herd(marks))
  search = searched(branches, herd.animals)
  expect search.proposal() == branches
    or shorter(branches, search.proposal(), herd.animals)?.passes == search.passes
  for branch in flatten(search.best) {
    for to in places_in(search.best, none) {
      order = moved(search.best, Move { id: branch.id, to }) else continue
      rival = shorter(branches, search.origins.spelled_out(order), herd.animals) else continue
      expect rival.passes >= search.passes
    }
  }
}

// Returns the rules of a branch and of all that it's under.
fn rules_to(branches: [Branch], id: BranchId) -> List<Rule> {
  flatten(branches).filter(it => outline.find([it], id) is not none).map(it => copy it.rule)
}

test "an animal that's added later reaches a branch only if it fits the rules that led there" (
  twigs: List<Twig>,
  marks: List<(Mark, Mark)>,
) {
  // Each outline starts with a bunch inside a bunch, so that there's something to lift.
  red = Twig { parent: 0, is_by_face: false, mark: :red, is_negated: false, pen: none }
  nest: List<Twig> = [red, Twig { ..red, parent: 1, is_by_face: true, is_negated: true }]
  branches = drawn_outline(nest + twigs[..min(twigs.size, 8)])
  best = searched(branches, drawn_herd(marks).animals).proposal()
  every_kind = drawn_herd(Mark.all.flat_map(hide => Mark.all.map(face => (hide, face))))
  for animal in every_kind.animals {
    for id in route.route_of(best, animal).path {
      expect rules_to(branches, id).all(rule => rule.judge(animal) == :yes)
    }
  }
}
