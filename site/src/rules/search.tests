import ./fixtures { Mark, Twig, drawn_herd, drawn_outline, small_herd, small_outline }

fn searched(branches: [Branch], animals: [Animal]) -> Search {
  var search = Search(branches, animals)
  while not search.is_done() { search.take_turn() }
  search
}

test "the larger bunches are cut first, and a sort that isn't needed is dropped" {
  best = searched(small_outline(), small_herd().animals).best
  expect flatten(best).map(it => copy it.name) == ["calf", "steer", "heifer", "bred", "open"]

  // That's calves from 10, steers from 5, bred from 5 and open from 3.
  expect shorter(small_outline(), best, small_herd().animals)?.passes == 23
}

test "an order that's no shorter, or that changes a pen, is turned down" {
  expect shorter(small_outline(), small_outline(), small_herd().animals) is none
  expect shorter(small_outline(), small_outline()[..1], small_herd().animals) is none
}

test "the search counts as the outline does, and leaves no single move that would gain" (
  twigs: List<Twig>,
  marks: List<(Mark, Mark)>,
) {
  (branches, herd) = (drawn_outline(twigs[..min(twigs.size, 8)]), drawn_herd(marks))
  search = searched(branches, herd.animals)
  expect search.best == branches
    or shorter(branches, search.best, herd.animals)?.passes == search.passes
  for branch in flatten(search.best) {
    for to in places_in(search.best, none) {
      order = moved(search.best, Move { id: branch.id, to }) else continue
      expect shorter(search.best, order, herd.animals) is none
    }
  }
}
