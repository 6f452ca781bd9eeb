import ./edits { split, write_branch }
import ./fixtures { empty_plan, paired_herd, pairs_list }
import ./herd_list
import ./moves { Place }

test "numbers split in the middle and marks from blanks, and a column of one value isn't offered" {
  bunch = herd_list.read("Tag,Weight,Cull,Hide,Wean\n1,400,x,red,yes\n2,500,,red,no\n3,600,,red,no")
  expect splits_of(bunch, bunch).flat_map(it => it.ways.map(way => copy way.name))
    == ["Weight 500 and up", "Weight under 500", "Not cull", "Cull", "Wean no", "Wean yes"]
}

test "a split never takes a missing detail for an answer" {
  herd = herd_list.read("Tag,Preg\n1,bred\n2,")
  expect splits_of(herd, herd).is_empty()
}

fn offers(bunch: Herd) -> List<Text> {
  splits_of(bunch, bunch).map(it => "{it.label}: {it.ways.map(way => copy way.name).join(", ")}")
}

test "pairs and singles are split the larger first, by the head, and pairs first on a tie" {
  expect offers(paired_herd("Tag,Dam\n2,\n3,\n1,\n601,1\n602,99"))
    == ["pairs: In a pair, Not in a pair"]
  expect offers(paired_herd("Tag,Dam\n1,\n601,1\n2,\n3,\n4,\n602,99"))
    == ["pairs: Not in a pair, In a pair"]
}

test "an animal whose pair is unclear counts as neither paired nor unpaired" {
  expect offers(paired_herd(each("Tag,Dam\n1,\n601,1\n602,99", "Tag,Dam\n1,\n602,99", "Tag\n1\n2")))
    .is_empty()
}

fn without(tags: [Str], list: Str = pairs_list) -> Herd {
  everyone = paired_herd(list)
  Herd { ..everyone, animals: everyone.animals.filter(it => not tags.has(it.tag)) }
}

test "whole pairs are also split as just their calves, or just their cows, would be" {
  expect offers(without(["4", "B1"]))[4..] == [
    "calf's Sex: Calf's sex steer, Calf's sex heifer",
    "calf's Weight: Calf's weight 450 and up, Calf's weight under 450",
    "cow's Weight: Cow's weight 1200 and up, Cow's weight under 1200",
    "cow's Preg: Cow's preg bred, Cow's preg open",
  ]

  // Three heifers outnumber two steers, though their pairs have as many head.
  list = "Tag,Sex,Cull,Dam\n1,,x,\n2,,,\n3,,,\n4,steer,,1\n5,steer,,2\n" + "6,heifer,,3\n".repeat(3)
  expect offers(paired_herd(list))[2..] == [
    "calf's Sex: Calf's sex heifer, Calf's sex steer",
    "cow's Cull: Cow's cull not marked, Cow's cull marked",
  ]
}

test "one single, one unclear animal or one part of a pair stops the splits by cow and calf" {
  bunch = each(
    without(["4"]),
    without(["4", "B1"], pairs_list + "\n605,calf,steer,400,,99"),
    without(["4", "B1", "604"]),
    without(["4", "B1", "1"]),
    without(["4", "B1", "1", "602"]),
  )

  expect not offers(bunch).any(it => it.contains("'s "))
}

table Cell | text: Str | word: Str? | is_tick: Bool {
  blank    | ""        | none       | false
  doubt    | "?"       | none       | false
  x        | "x"       | some("x")  | true
  big_x    | "X"       | some("x")  | true
  y        | "Y"       | some("y")  | true
  n        | "N"       | some("n")  | false
  one      | "1"       | some("1")  | true
  four     | "4"       | some("4")  | false
}

// A cow and any calf of hers, which are both in the bunch that's split or both outside it.
data Unit { is_in_bunch: Bool, cow: Cell, calf: Cell? }

fn list_of(units: [Unit]) -> Text {
  var list = "Tag,Lot,Mark,Dam\nB1,out,,"
  for at, unit in units {
    lot = if unit.is_in_bunch { "in" } else { "out" }
    list += "\n{at},{lot},{unit.cow.text},"
    if unit.calf is some(calf) { list += "\nC{at},{lot},{calf.text},{at}" }
  }

  list
}

// Returns the cell that a split goes by, for each animal of these units in turn.
fn cells_asked(units: [Unit], whose: Role?) -> List<Cell> {
  var cells = List<Cell>()
  for unit in units {
    if unit.calf is some(calf) {
      cells.push(if whose == :calf { calf } else { unit.cow })
      cells.push(if whose == :cow { unit.cow } else { calf })
    } else {
      cells.push(unit.cow)
    }
  }

  cells
}

test "a split pens just the animals that have an answer, and is offered only for two answers" (
  units: [Unit],
) {
  whose = each(none, some(Role.cow), some(Role.calf))
  inside = units.filter(it => it.is_in_bunch)
  if whose is not none and inside.any(it => it.calf is none) { return }

  written = cells_asked(units, none).filter(it => it.word is not none)
  is_ticked =
    not written.is_empty() and written.all(it => it.is_tick and it.word == written[0].word)
  answers = cells_asked(inside, whose)
    .map(it => if is_ticked and it == :blank { some("no") } else { it.word })

  herd = paired_herd(list_of(units))
  var day = empty_plan()
  id = write_branch(edit day, :added(Place {}), "In", Rule.word("Lot", "in"), :to_new_pen)
  bunch = bunch_in(day.outline.branches, herd, id)
  offered = splits_of(bunch, herd).first_where(it => it.label == detail_name(whose, "Mark"))

  // A column of numbers may be split in the middle, which holds back its words too.
  different = Set.of(answers.filter_map(it => it))
  may_be_numbers = different.size > 2 and (different.has("1") or different.has("4"))
  if not may_be_numbers { expect (offered is not none) == (different.size >= 2) }

  split(edit day, id, (offered else return).ways)
  for at, animal in bunch.animals {
    is_held = route.pen_for(day.outline.branches, animal) == outline.leftover_pen
    if answers[at] is none { expect is_held } else if not may_be_numbers { expect not is_held }
  }
}
