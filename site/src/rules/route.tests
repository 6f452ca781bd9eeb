import ./fixtures { ending, small_herd, small_outline }

test "a route says which branches take an animal, and why it stops" {
  routes = small_herd().animals.map(animal => route_of(small_outline(), animal))
  expect routes[0] == Route { path: [1, 3], stop: :penned }
  expect routes[3] == Route { path: [1], stop: :missing(["preg"]) }
  expect routes[9] == Route { path: [], stop: :unclaimed }
}

test "a cow that may be bred doesn't fall through to the sale pen" {
  branches = [ending(1, "Preg", "bred", 1), ending(2, "Class", "cow", 2)]
  expect small_herd().animals[..4].map(cow => pen_for(branches, cow)) == [1, 1, 2, leftover_pen]
}
