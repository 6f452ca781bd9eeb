import ./fixtures { ending, small_herd, small_outline }
import ./flow { flow_of }
import ./herd_list
import ./rule { Rule }

test "a route says which branches take an animal, and why it stops" {
  routes = small_herd().animals.map(animal => route_of(small_outline(), animal))
  expect routes[0] == Route { path: [1, 3], stop: :penned }
  expect routes[3] == Route { path: [1], stop: :missing([:detail(none, "preg")]) }
  expect routes[9] == Route { path: [], stop: :unclaimed }
}

test "a cow that may be bred doesn't fall through to the sale pen" {
  branches = [ending(1, "Preg", "bred", 1), ending(2, "Class", "cow", 2)]
  expect small_herd().animals[..4].map(cow => pen_for(branches, cow)) == [1, 1, 2, leftover_pen]
}

test "a cow whose check is missing or in doubt isn't shipped as one that isn't bred" {
  cows = herd_list.read("Tag,Preg\n1,open\n2,???\n3,—\n4,NA\n5,#REF!\n6,bred?").animals
  truck = Branch { id: 1, name: "Ship", rule: Rule.of("Preg", :none_of(["bred"])), next: :pen(1) }
  expect cows.map(cow => pen_for([truck], cow)) == [1, 0, 0, 0, 0, 0]
}

test "a cow with FALSE or no under Cull goes with those that aren't marked" {
  cows = herd_list.read("Tag,Cull\n1,TRUE\n2,FALSE\n3,no\n4,\n5,?").animals
  branches = [
    Branch { id: 1, name: "Cull", rule: Rule.of("Cull", :marked), next: :pen(1) },
    Branch { id: 2, name: "Keep", rule: Rule.of("Cull", :unmarked), next: :pen(2) },
  ]
  expect cows.map(cow => pen_for(branches, cow)) == [1, 2, 2, 2, leftover_pen]
  expect route_of(branches, cows[4]).stop == :missing([:detail(none, "cull")])
  expect flow_of(branches, cows).passes() == 9
}

test "a 300 kg calf isn't under 500 in a column of pounds, but is in one of kilograms" {
  by_weight = [
    Branch { id: 1, name: "Light", rule: Rule.of("Weight", :under(500)), next: :pen(1) },
    Branch { id: 2, name: "Heavy", rule: Rule.of("Weight", :at_least(500)), next: :pen(2) },
  ]
  mixed = herd_list.read("Tag,Weight\n1,450\n2,620 lb\n3,300 kg").animals
  expect mixed.map(calf => pen_for(by_weight, calf)) == [1, 2, leftover_pen]
  expect route_of(by_weight, mixed[2]).stop == :missing([:detail(none, "weight")])

  metric = herd_list.read("Tag,Weight\n1,450 kg\n2,620 kg\n3,300 kg").animals
  expect metric.map(calf => pen_for(by_weight, calf)) == [1, 2, 1]
}
