import ./fixtures { Choice, pairs_list }
import ./herd_list
import ./pens { Pen }

fn load(id: PenId, head: Size) -> Load {
  Load { id, pen: Pen { name: "Pen {id}" }, members: List.filled_by(head, at => Int(at)) }
}

// Pen 0 is taken to be the largest.
fn written(list: Str, ends: [PenId]) -> Text {
  herd = herd_list.read(list)
  entries = tag_entries(wearers_in(herd), 0, ends)
  entries.map(it => "{it.label} → {it.pen}").join(" / ")
}

test "a tie for the most head goes to the pen that's listed first, whatever its id" {
  expect largest_pen([load(1, 2), load(3, 4), load(2, 4), load(0, 4)]) == 3
  expect largest_pen([load(1, 2), load(0, 3)]) == 0
}

test "with no animals, no pen is the largest" {
  expect largest_pen([load(1, 0), load(0, 0)]) is none and largest_pen([]) is none
}

test "a cow and her calf are each at their own tag, and the largest pen is left out" {
  expect written(pairs_list, [0, 1, 0, 2, 0, 1, 0, 0, 2]) == "2 → 1 / 4 → 2 / 602 → 1 / B1 → 2"
  expect written(pairs_list, [0; 9]) == ""
}

test "tags are in one run, with the order and the names of a pen's list" {
  expect written("Tag,Dam\nB10,\n140,\n14,14\nb2,\n14,\n9,", [1, 2, 1, 2, 2, 1])
    == "9 → 1 / 14 → 2 / 14's calf → 1 / 140 → 2 / b2 → 2 / B10 → 1"
}

test "a tag that's worn both in the largest pen and in another is listed for each" {
  list = "Tag,Dam\n14,\n14,14\nB5,\nb5,\n7,"
  expect written(list, [1, 0, 0, 0, 0]) == "14 → 1 / 14's calf → 0"
  expect written(list, [0, 1, 0, 0, 0]) == "14 → 0 / 14's calf → 1"
  expect written(list, [0, 0, 0, 2, 0]) == "B5 → 0 / b5 → 2"
  expect written(list, [0, 0, 0, 0, 1]) == "7 → 1"
}

test "animals with no tag are all listed, unless they're all in the largest pen" {
  list = "Tag,Class\n,cow\n?,cow\n7,cow"
  expect written(list, [1, 0, 0]) == "? → 0 / untagged (line 2) → 1"
  expect written(list, [0, 0, 1]) == "7 → 1"
}

test "looking up a tag gives the pens of all who wear it, and no other" (
  animals: List<(Choice, Choice)>,
) {
  rows = animals.map(((tag, _)) => "\n{tag},cow")
  herd = herd_list.read("Tag,Class\n9,cow{rows.join("")}")
  ends = [0] + animals.map(((_, pen)) => Int(pen))
  entries = tag_entries(wearers_in(herd), 0, ends)
  for (tag, _) in animals {
    pens = animals.filter(it => it.0 == tag).map(it => Int(it.1))
    found = entries.filter(it => it.label == "{tag}").map(it => it.pen)
    expect found == if pens.all(pen => pen == 0) { [] } else { pens }
  }
}
