import json
import ./fixtures { ending, fork, paired_herd, pairs_list, small_herd, small_list, small_outline }
import ./herd_list

fn empty_plan() -> Plan {
  Plan { title: "", herd_list: small_list, outline: Outline([]), pens: Map(), pairing: :all_weaned }
}

fn split_by(edit day: Plan, within: BranchId?, column: Str) {
  splits = splits_of(bunch_in(day.outline.branches, small_herd(), within), small_herd())
  split(
    edit day,
    within,
    (splits.first_where(it => it.label == column) else panic("it isn't offered")).ways,
  )
}

fn pen_names(day: Plan) -> Text { day.pens.values().map(pen => copy pen.name).join(", ") }

test "splitting by a column makes a branch and a pen for each word, largest first" {
  var day = empty_plan()
  split_by(edit day, none, "Class")
  split_by(edit day, 1, "Sex")
  expect outline.flatten(day.outline.branches).map(it => copy it.name)
    == ["Calf", "Steer", "Heifer", "Cow", "Bull"]
  expect pen_names(day) == "Cow pen, Bull pen, Steer pen, Heifer pen"
}

test "numbers split in the middle and marks from blanks, and a column of one value isn't offered" {
  bunch = herd_list.read("Tag,Weight,Cull,Hide,Wean\n1,400,x,red,yes\n2,500,,red,no\n3,600,,red,no")
  expect splits_of(bunch, bunch).flat_map(it => it.ways.map(way => copy way.name))
    == ["Weight 500 and up", "Weight under 500", "Not cull", "Cull", "Wean no", "Wean yes"]
}

test "removing a branch removes what's under it, but keeps a pen that has been given a size" {
  var day = empty_plan()
  split_by(edit day, none, "Class")
  split_by(edit day, 1, "Sex")
  day.change_pen(day.pen_named("Steer pen") else panic("the steers have no pen"), "Steer pen", 9)
  remove_branch(edit day, 1)
  expect day.outline.branches.size == 2 and pen_names(day) == "Cow pen, Bull pen, Steer pen"

  _ = write_branch(edit day, :added(Place {}), "Steer", Rule {}, :to_new_pen)
  expect pen_names(day).ends_with("Steer pen, Steer pen 2")
}

test "a split never takes a missing detail for an answer" {
  herd = herd_list.read("Tag,Preg\n1,bred\n2,")
  expect splits_of(herd, herd).is_empty()
}

test "rewriting a branch changes just that one, and only a pen removes what's under it" {
  var day = Plan { ..empty_plan(), outline: Outline.checked(small_outline()) else panic("ids") }
  _ = write_branch(edit day, :existing(3), "safe", Rule.word("Preg", "safe"), :to_pen(7))
  _ = write_branch(edit day, :existing(1), "dam", Rule.word("Class", "dam"), :sort_again)
  _ = write_branch(edit day, :existing(4), "calf", Rule.word("Class", "calf"), :to_pen(8))
  expect day.outline.branches == [
    fork(1, "Class", "dam", [ending(2, "Preg", "open", 1), ending(3, "Preg", "safe", 7)]),
    ending(4, "Class", "calf", 8),
  ]
}

test "a pen that she has renamed outlasts its branch, even if she only added to the name" {
  var day = empty_plan()
  split_by(edit day, none, "Class")
  day.change_pen(3, "Bull pen by the creek", none)
  remove_branch(edit day, 3)
  expect pen_names(day) == "Calf pen, Cow pen, Bull pen by the creek"
}

test "removing or splitting a branch drops its pen only if she has left that as it was made" {
  var day = empty_plan()
  if each(false, true) { _ = day.add_pen(Pen { name: "Calf pen" }) }
  split_by(edit day, none, "Class")
  id = outline.pens_used(day.outline.branches)[0]
  made = copy (day.pens.get(id) else panic("the calves have no pen"))
  (name, room) = (made.name + each("", "s", " B", " 2 north", " #2"), each(none, some(9)))
  day.change_pen(id, name, room)

  if each(false, true) { remove_branch(edit day, 1) } else { split_by(edit day, 1, "Sex") }
  if name == made.name and room is none {
    expect not day.pens.has(id)
  } else {
    expect day.pens.get(id) == Pen { name, room }
  }
}

test "a pen isn't renamed with its branch if it has been given a size, or is shared" {
  var day = empty_plan()
  split_by(edit day, none, "Class")
  day.change_pen(1, "Calf pen", 9)
  _ = write_branch(edit day, :added(Place {}), "Strays", Rule {}, :to_pen(2))
  for id in 1..=3 {
    _ = write_branch(edit day, :existing(id), "Stag", Rule {}, :to_pen(id))
  }

  expect pen_names(day) == "Calf pen, Cow pen, Stag pen"
}

test "an unnamed branch's name says whose detail it asks" {
  checks: List<rule.Check> = [
    :one_of(["red", "roan"]),
    :none_of(["red"]),
    :under(5),
    :at_least(5),
    :marked,
    :unmarked,
  ]
  expect checks.map(check => name_for(Rule.of("Lot", check, whose: :calf))) == [
    "Calf's lot red or roan",
    "Calf's lot not red",
    "Calf's lot under 5",
    "Calf's lot 5 and up",
    "Calf's lot marked",
    "Calf's lot not marked",
  ]
  expect name_for(Rule.word("Preg", "open", whose: :cow)) == "Cow's preg open"
}

fn offers(bunch: Herd) -> List<Text> {
  splits_of(bunch, bunch).map(it => "{it.label}: {it.ways.map(way => copy way.name).join(", ")}")
}

test "pairs and singles are split the larger first, by the head, and pairs first on a tie" {
  expect offers(paired_herd("Tag,Dam\n2,\n3,\n1,\n601,1\n602,99"))
    == ["pairs: In a pair, Not in a pair"]
  expect offers(paired_herd("Tag,Dam\n1,\n601,1\n2,\n3,\n4,\n602,99"))
    == ["pairs: Not in a pair, In a pair"]
}

test "an animal whose pair is unclear counts as neither paired nor unpaired" {
  expect offers(paired_herd(each("Tag,Dam\n1,\n601,1\n602,99", "Tag,Dam\n1,\n602,99", "Tag\n1\n2")))
    .is_empty()
}

fn without(tags: [Str], list: Str = pairs_list) -> Herd {
  everyone = paired_herd(list)
  Herd { ..everyone, animals: everyone.animals.filter(it => not tags.has(it.tag)) }
}

test "whole pairs are also split as just their calves, or just their cows, would be" {
  expect offers(without(["4", "B1"]))[4..] == [
    "calf's Sex: Calf's sex steer, Calf's sex heifer",
    "calf's Weight: Calf's weight 450 and up, Calf's weight under 450",
    "cow's Weight: Cow's weight 1200 and up, Cow's weight under 1200",
    "cow's Preg: Cow's preg bred, Cow's preg open",
  ]

  // Three heifers outnumber two steers, though their pairs have as many head.
  list = "Tag,Sex,Cull,Dam\n1,,x,\n2,,,\n3,,,\n4,steer,,1\n5,steer,,2\n" + "6,heifer,,3\n".repeat(3)
  expect offers(paired_herd(list))[2..] == [
    "calf's Sex: Calf's sex heifer, Calf's sex steer",
    "cow's Cull: Cow's cull not marked, Cow's cull marked",
  ]
}

test "one single, one unclear animal or one part of a pair stops the splits by cow and calf" {
  bunch = each(
    without(["4"]),
    without(["4", "B1"], pairs_list + "\n605,calf,steer,400,,99"),
    without(["4", "B1", "604"]),
    without(["4", "B1", "1"]),
    without(["4", "B1", "1", "602"]),
  )

  expect not offers(bunch).any(it => it.contains("'s "))
}

table Cell | text: Str | word: Str? | is_tick: Bool {
  blank    | ""        | none       | false
  doubt    | "?"       | none       | false
  x        | "x"       | some("x")  | true
  big_x    | "X"       | some("x")  | true
  y        | "Y"       | some("y")  | true
  n        | "N"       | some("n")  | false
  one      | "1"       | some("1")  | true
  four     | "4"       | some("4")  | false
}

// A cow and any calf of hers, which are both in the bunch that's split or both outside it.
data Unit { is_in_bunch: Bool, cow: Cell, calf: Cell? }

fn list_of(units: [Unit]) -> Text {
  var list = "Tag,Lot,Mark,Dam\nB1,out,,"
  for at, unit in units {
    lot = if unit.is_in_bunch { "in" } else { "out" }
    list += "\n{at},{lot},{unit.cow.text},"
    if unit.calf is some(calf) { list += "\nC{at},{lot},{calf.text},{at}" }
  }

  list
}

// Returns the cell that a split goes by, for each animal of these units in turn.
fn cells_asked(units: [Unit], whose: Role?) -> List<Cell> {
  var cells = List<Cell>()
  for unit in units {
    if unit.calf is some(calf) {
      cells.push(if whose == :calf { calf } else { unit.cow })
      cells.push(if whose == :cow { unit.cow } else { calf })
    } else {
      cells.push(unit.cow)
    }
  }

  cells
}

test "a split pens just the animals that have an answer, and is offered only for two answers" (
  units: [Unit],
) {
  whose = each(none, some(Role.cow), some(Role.calf))
  inside = units.filter(it => it.is_in_bunch)
  if whose is not none and inside.any(it => it.calf is none) { return }

  written = cells_asked(units, none).filter(it => it.word is not none)
  is_ticked =
    not written.is_empty() and written.all(it => it.is_tick and it.word == written[0].word)
  answers = cells_asked(inside, whose)
    .map(it => if is_ticked and it == :blank { some("no") } else { it.word })

  herd = paired_herd(list_of(units))
  var day = empty_plan()
  id = write_branch(edit day, :added(Place {}), "In", Rule.word("Lot", "in"), :to_new_pen)
  bunch = bunch_in(day.outline.branches, herd, id)
  offered = splits_of(bunch, herd).first_where(it => it.label == detail_name(whose, "Mark"))

  // A column of numbers may be split in the middle, which holds back its words too.
  different = Set.of(answers.filter_map(it => it))
  may_be_numbers = different.size > 2 and (different.has("1") or different.has("4"))
  if not may_be_numbers { expect (offered is not none) == (different.size >= 2) }

  split(edit day, id, (offered else return).ways)
  for at, animal in bunch.animals {
    is_held = route.pen_for(day.outline.branches, animal) == outline.leftover_pen
    if answers[at] is none { expect is_held } else if not may_be_numbers { expect not is_held }
  }
}

// So few names are drawn that hers and the page's are often the same.
table Stock | title: Str {
  cow       | "Cow"
  leftover  | "Leftover"
}

type Few = Int where 0 <= it < 4
type Sending = into(Few) | into_new | on_again

type Step =
  | add_pen(Stock)
  | change_pen(pen: Few, name: Stock?, is_sized: Bool)
  | add_branch(parent: Few?, word: Stock, sending: Sending)
  | rewrite(branch: Few, word: Stock, name: Stock?, sending: Sending?)
  | remove(Few)
  | split_up(Few)
  | reload

// `makers` has the branch that each of the page's pens was made for, by the ticket's words. Any
// other pen is hers.
type Ranch { day: Plan, makers: Map<PenId, BranchId> = Map() }

fn Ranch.pen_at(self, at: Few) -> PenId { @day.pens.keys()[at % @day.pens.size] }

fn Ranch.branch_at(self, at: Few) -> Branch? {
  all = outline.flatten(@day.outline.branches)
  all.get(at % max(all.size, 1))
}

fn Ranch.onward(self, sending: Sending) -> Onward {
  match sending {
    :into(at) => :to_pen(@pen_at(at))
    :into_new => :to_new_pen
    :on_again => :sort_again
  }
}

// Returns the pen that a branch ends in, if it's still the page's and made for that branch.
fn Ranch.own_pen(self, branch: Branch) -> PenId? {
  if branch.next is :pen(pen) and @makers.get(pen) == branch.id { pen } else { none }
}

fn Ranch.write(edit self, target: Target, name: Str, rule: Rule, onward: Onward) {
  id = write_branch(edit @day, target, name, rule, onward)
  :pen(pen) = (outline.find(@day.outline.branches, id) else return).next else return
  if onward == :to_new_pen {
    @makers[pen] = id
  } else if @makers.get(pen) != id {
    _ = @makers.swap_remove(pen)
  }
}

// Returns the pens that the step may change.
fn Ranch.take_step(edit self, step: Step) -> List<PenId> {
  match step {
    :add_pen(name) => _ = @day.add_pen(Pen { name: "{name.title} pen" })
    :change_pen(at, name, is_sized) => {
      id = @pen_at(at)
      was = copy @day.pens[id]
      (title, room) =
        (name.map(it => "{it.title} pen 2") else was.name, if is_sized { some(9) } else { none })
      @day.change_pen(id, title, room)
      if title != was.name or room != was.room { _ = @makers.swap_remove(id) }
      return [id]
    }
    :add_branch(at, word, sending) => {
      parent = at.map(it => @branch_at(it)) else none
      place = Place { parent: if parent?.next is some(:sorts(_)) { parent?.id } else { none } }
      @write(:added(place), word.title, Rule.word("Class", word.name), @onward(sending))
    }
    :rewrite(at, word, name, sending) => {
      was = @branch_at(at) else return []
      own = @own_pen(was)
      as_it_is: Onward = if was.next is :pen(pen) { :to_pen(pen) } else { :sort_again }
      onward = sending.map(it => @onward(it)) else as_it_is
      @write(:existing(was.id), (name else word).title, Rule.word("Class", word.name), onward)
      return [own else return []]
    }
    :remove(at) => {
      was = @branch_at(at) else return []
      remove_branch(edit @day, was.id)
      return outline.flatten([was]).filter_map(it => @own_pen(it))
    }
    :split_up(at) => {
      was = @branch_at(at) else return []
      if not was.below().is_empty() { return [] }
      own = @own_pen(was)
      split(edit @day, was.id, [Way { name: "Cow", rule: Rule.word("Class", "cow") }])
      way = (outline.find(@day.outline.branches, was.id) else panic("it has gone")).below()[0]
      if way.next is :pen(pen) { @makers[pen] = way.id }
      return [own else return []]
    }
    :reload => @day = json.decode<Plan>(plan.saved_text(@day))
  }

  []
}

test "whatever she does, a pen changes only by her hand, or with the branch that it was made for" (
  steps: [Step],
) {
  var ranch = Ranch { day: Plan.blank(small_list) }
  for step in steps {
    before = copy ranch.day.pens
    may_change = ranch.take_step(step)
    for id, was in before {
      now = ranch.day.pens.get(id)
      expect may_change.has(id) or (now?.name == was.name and now?.room == was.room)
    }

    // A pen or a branch that's given the number of one that has gone is another.
    day = copy ranch.day
    ranch.makers.retain(
      (pen, maker) => day.pens.has(pen) and outline.find(day.outline.branches, maker) is not none
    )
  }
}

fn rename(edit day: Plan, id: BranchId, name: Str, pen: PenId) {
  _ = write_branch(edit day, :existing(id), name, Rule.word("Class", name), :to_pen(pen))
}

type Taking = renamed | sized | shared

test "a pen stays hers, even once its name, its size or its sharing is put back" {
  var day = empty_plan()
  split_by(edit day, none, "Class")
  match each(Taking.all) {
    :renamed => for name in ["Creek", "Bull pen"] { day.change_pen(3, name, none) }
    :sized => for room in [some(9), none] { day.change_pen(3, "Bull pen", room) }
    :shared => for pen in [3, 2] { rename(edit day, 2, "Cow", pen) }
  }

  rename(edit day, 3, "Stag", 3)
  rename(edit day, 3, "Bull", 3)
  remove_branch(edit day, 3)
  expect pen_names(day) == "Calf pen, Cow pen, Bull pen"
}

test "a branch that's sent elsewhere and back keeps its pen, and a new one with its number doesn't" {
  var day = empty_plan()
  split_by(edit day, none, "Class")
  rename(edit day, 3, "Bull", 2)
  is_new = each(false, true)
  if is_new {
    remove_branch(edit day, 3)
    expect write_branch(edit day, :added(Place {}), "Bull", Rule.word("Class", "bull"), :sort_again)
      == 3
  }

  rename(edit day, 3, "Bull", 3)
  rename(edit day, 3, "Stag", 3)
  expect pen_names(day) == "Calf pen, Cow pen, {if is_new { "Bull" } else { "Stag" }} pen"
}
