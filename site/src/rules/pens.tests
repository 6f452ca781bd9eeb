import ./fixtures { small_herd, small_outline }

fn outcome(sale_room: Room) -> Outcome {
  var pens = Map<PenId, Pen>()
  pens[0] = Pen { name: "Leftover" }
  pens[1] = Pen { name: "Sale", room: sale_room }
  pens[2] = Pen { name: "Meadow", room: 2 }
  Outcome(small_outline(), pens, small_herd().animals)
}

test "two endings can share a pen, and the unchecked cow and the bull are left over" {
  expect outcome(9).loads.values().map(load => load.members)
    == [[3, 9], [2, 4, 5, 6], [0, 1], [7, 8]]
}

test "a pen is overfull by all its endings together, and not when it's just full" {
  expect outcome(4).overfull().is_empty()
  expect outcome(3).overfull().map(load => (load.id, load.over_by())) == [(1, 1)]
  expect outcome(0).overfull().map(load => (load.id, load.over_by())) == [(1, 4)]
}

test "animals that are sent to a pen that has gone are still listed" {
  expect outcome(9).loads.get(3)?.pen.name == "Unnamed pen"
}
