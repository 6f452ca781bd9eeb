import ./fixtures { pairs_list }
import ./pairs { labels_in }
import ./pens { Pen }
import ./herd_list

fn load(id: PenId, head: Size) -> Load {
  Load { id, pen: Pen { name: "Pen {id}" }, members: List.filled_by(head, at => Int(at)) }
}

// Pen 0 is taken to be the largest.
fn written(list: Str, ends: [PenId]) -> Text {
  entries = tag_entries(0, labels_in(herd_list.read(list)), ends)
  entries.map(it => "{it.label} → {it.pen}").join(" / ")
}

test "a tie for the most head goes to the pen that's listed first, whatever its id" {
  expect largest_pen([load(1, 2), load(3, 4), load(2, 4), load(0, 4)]) == 3
  expect largest_pen([load(1, 2), load(0, 3)]) == 0
}

test "with no animals, no pen is the largest" {
  expect largest_pen([load(1, 0), load(0, 0)]) is none and largest_pen([]) is none
}

test "a cow and her calf are each at their own tag, and the largest pen is left out" {
  expect written(pairs_list, [0, 1, 0, 2, 0, 1, 0, 0, 2]) == "2 → 1 / 4 → 2 / 602 → 1 / B1 → 2"
  expect written(pairs_list, [0; 9]) == ""
}

test "tags are in one run, with the order and the names of a pen's list" {
  expect written("Tag,Dam\nB10,\n140,\n14,14\nb2,\n14,\n9,", [1, 2, 1, 2, 2, 1])
    == "9 → 1 / 14 → 2 / 14's calf → 1 / 140 → 2 / b2 → 2 / B10 → 1"
}
