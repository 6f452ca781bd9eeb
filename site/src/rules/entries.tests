import ./fixtures { paired_herd, pairs_list, tangled_list }
import ./links { labels_in }

fn pen_list(pen: PenId, list: Str, ends: [PenId]) -> Text {
  herd = paired_herd(list)
  listings_of(entries_in(pen, herd, ends), labels_in(herd)).map(it => it.text()).join(", ")
}

test "a pair is one entry at its cow's place, with her calves in order" {
  expect pen_list(0, "Tag,Dam\n10,70\n9,70\n80,\n70,\n60,\n70,70", [0; 6])
    == "60, 70 with 9 and 10 and 70's calf, 80"
}

test "a pair is listed singly if even one twin is in another pen" {
  ends = [1, 1, 1, 1, 1, 2, 1, 2, 2]
  expect pen_list(1, pairs_list, ends) == "1 with 601, 2, 3, 4, 603"
  expect pen_list(2, pairs_list, ends) == "602, 604, B1"
  expect pen_list(3, pairs_list, ends) == ""
}

test "an unclear pair is listed singly, even in one pen" {
  expect pen_list(0, tangled_list, [0; 10]) == "1, 2, 5, 5, 8 with 8's calf, 601, 605, 606, 607"
}

test "each tag is written once, under its own pen, however the herd is parted" (sides: [Bool; 9]) {
  (herd, ends) = (paired_herd(pairs_list), sides.map(it => Int(it)))
  for pen in 0..2 {
    words = pen_list(pen, pairs_list, ends).replace(",", "")
    for at, animal in herd.animals {
      expect words.split(' ').list().count(it => it == animal.tag) == Int(ends[at] == pen)
    }
  }
}
