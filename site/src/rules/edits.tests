import json
import ./fixtures { empty_plan, ending, fork, small_herd, small_list, small_outline }
import ./splits { bunch_in, splits_of }

fn split_by(edit day: Plan, within: BranchId?, column: Str) {
  splits = splits_of(bunch_in(day.outline.branches, small_herd(), within), small_herd())
  split(
    edit day,
    within,
    (splits.first_where(it => it.label == column) else panic("it isn't offered")).ways,
  )
}

fn pen_names(day: Plan) -> Text { day.pens.values().map(pen => copy pen.name).join(", ") }

test "splitting by a column makes a branch and a pen for each word, largest first" {
  var day = empty_plan()
  split_by(edit day, none, "Class")
  split_by(edit day, 1, "Sex")
  expect outline.flatten(day.outline.branches).map(it => copy it.name)
    == ["Calf", "Steer", "Heifer", "Cow", "Bull"]
  expect pen_names(day) == "Cow pen, Bull pen, Steer pen, Heifer pen"
}

test "removing a branch removes what's under it, but keeps a pen that has been given a size" {
  var day = empty_plan()
  split_by(edit day, none, "Class")
  split_by(edit day, 1, "Sex")
  day.change_pen(day.pen_named("Steer pen") else panic("the steers have no pen"), "Steer pen", 9)
  remove_branch(edit day, 1)
  expect day.outline.branches.size == 2 and pen_names(day) == "Cow pen, Bull pen, Steer pen"

  _ = write_branch(edit day, :added(Place {}), "Steer", Rule {}, :to_new_pen)
  expect pen_names(day).ends_with("Steer pen, Steer pen 2")
}

test "rewriting a branch changes just that one, and only a pen removes what's under it" {
  var day = Plan { ..empty_plan(), outline: Outline.checked(small_outline()) else panic("ids") }
  _ = write_branch(edit day, :existing(3), "safe", Rule.word("Preg", "safe"), :to_pen(7))
  _ = write_branch(edit day, :existing(1), "dam", Rule.word("Class", "dam"), :sort_again)
  _ = write_branch(edit day, :existing(4), "calf", Rule.word("Class", "calf"), :to_pen(8))
  expect day.outline.branches == [
    fork(1, "Class", "dam", [ending(2, "Preg", "open", 1), ending(3, "Preg", "safe", 7)]),
    ending(4, "Class", "calf", 8),
  ]
}

test "a pen that she has renamed outlasts its branch, even if she only added to the name" {
  var day = empty_plan()
  split_by(edit day, none, "Class")
  day.change_pen(3, "Bull pen by the creek", none)
  remove_branch(edit day, 3)
  expect pen_names(day) == "Calf pen, Cow pen, Bull pen by the creek"
}

test "removing or splitting a branch drops its pen only if she has left that as it was made" {
  var day = empty_plan()
  if each(false, true) { _ = day.add_pen(Pen { name: "Calf pen" }) }
  split_by(edit day, none, "Class")
  id = outline.pens_used(day.outline.branches)[0]
  made = copy (day.pens.get(id) else panic("the calves have no pen"))
  (name, room) = (made.name + each("", "s", " B", " 2 north", " #2"), each(none, some(9)))
  day.change_pen(id, name, room)

  if each(false, true) { remove_branch(edit day, 1) } else { split_by(edit day, 1, "Sex") }
  if name == made.name and room is none {
    expect not day.pens.has(id)
  } else {
    expect day.pens.get(id) == Pen { name, room }
  }
}

test "a pen isn't renamed with its branch if it has been given a size, or is shared" {
  var day = empty_plan()
  split_by(edit day, none, "Class")
  day.change_pen(1, "Calf pen", 9)
  _ = write_branch(edit day, :added(Place {}), "Strays", Rule {}, :to_pen(2))
  for id in 1..=3 {
    _ = write_branch(edit day, :existing(id), "Stag", Rule {}, :to_pen(id))
  }

  expect pen_names(day) == "Calf pen, Cow pen, Stag pen"
}

// So few names are drawn that hers and the page's are often the same.
table Stock | title: Str {
  cow       | "Cow"
  leftover  | "Leftover"
}

type Few = Int where 0 <= it < 4
type Sending = into(Few) | into_new | on_again

type Step =
  | add_pen(Stock)
  | change_pen(pen: Few, name: Stock?, is_sized: Bool)
  | add_branch(parent: Few?, word: Stock, sending: Sending)
  | rewrite(branch: Few, word: Stock, name: Stock?, sending: Sending?)
  | remove(Few)
  | split_up(Few)
  | reload

// `makers` has the branch that each of the page's pens was made for, by the ticket's words. Any
// other pen is hers.
type Ranch { day: Plan, makers: Map<PenId, BranchId> = Map() }

fn Ranch.pen_at(self, at: Few) -> PenId { @day.pens.keys()[at % @day.pens.size] }

fn Ranch.branch_at(self, at: Few) -> Branch? {
  all = outline.flatten(@day.outline.branches)
  all.get(at % max(all.size, 1))
}

fn Ranch.onward(self, sending: Sending) -> Onward {
  match sending {
    :into(at) => :to_pen(@pen_at(at))
    :into_new => :to_new_pen
    :on_again => :sort_again
  }
}

// Returns the pen that a branch ends in, if it's still the page's and made for that branch.
fn Ranch.own_pen(self, branch: Branch) -> PenId? {
  if branch.next is :pen(pen) and @makers.get(pen) == branch.id { pen } else { none }
}

fn Ranch.write(edit self, target: Target, name: Str, rule: Rule, onward: Onward) {
  id = write_branch(edit @day, target, name, rule, onward)
  :pen(pen) = (outline.find(@day.outline.branches, id) else return).next else return
  if onward == :to_new_pen {
    @makers[pen] = id
  } else if @makers.get(pen) != id {
    _ = @makers.swap_remove(pen)
  }
}

// Returns the pens that the step may change.
fn Ranch.take_step(edit self, step: Step) -> List<PenId> {
  match step {
    :add_pen(name) => _ = @day.add_pen(Pen { name: "{name.title} pen" })
    :change_pen(at, name, is_sized) => {
      id = @pen_at(at)
      was = copy @day.pens[id]
      (title, room) =
        (name.map(it => "{it.title} pen 2") else was.name, if is_sized { some(9) } else { none })
      @day.change_pen(id, title, room)
      if title != was.name or room != was.room { _ = @makers.swap_remove(id) }
      return [id]
    }
    :add_branch(at, word, sending) => {
      parent = at.map(it => @branch_at(it)) else none
      place = Place { parent: if parent?.next is some(:sorts(_)) { parent?.id } else { none } }
      @write(:added(place), word.title, Rule.word("Class", word.name), @onward(sending))
    }
    :rewrite(at, word, name, sending) => {
      was = @branch_at(at) else return []
      own = @own_pen(was)
      as_it_is: Onward = if was.next is :pen(pen) { :to_pen(pen) } else { :sort_again }
      onward = sending.map(it => @onward(it)) else as_it_is
      @write(:existing(was.id), (name else word).title, Rule.word("Class", word.name), onward)
      return [own else return []]
    }
    :remove(at) => {
      was = @branch_at(at) else return []
      remove_branch(edit @day, was.id)
      return outline.flatten([was]).filter_map(it => @own_pen(it))
    }
    :split_up(at) => {
      was = @branch_at(at) else return []
      if not was.below().is_empty() { return [] }
      own = @own_pen(was)
      split(edit @day, was.id, [Way { name: "Cow", rule: Rule.word("Class", "cow") }])
      way = (outline.find(@day.outline.branches, was.id) else panic("it has gone")).below()[0]
      if way.next is :pen(pen) { @makers[pen] = way.id }
      return [own else return []]
    }
    :reload => @day = json.decode<Plan>(plan.saved_text(@day))
  }

  []
}

test "whatever she does, a pen changes only by her hand, or with the branch that it was made for" (
  steps: [Step],
) {
  var ranch = Ranch { day: Plan.blank(small_list) }
  for step in steps {
    before = copy ranch.day.pens
    may_change = ranch.take_step(step)
    for id, was in before {
      now = ranch.day.pens.get(id)
      expect may_change.has(id) or (now?.name == was.name and now?.room == was.room)
    }

    // A pen or a branch that's given the number of one that has gone is another.
    day = copy ranch.day
    ranch.makers.retain(
      (pen, maker) => day.pens.has(pen) and outline.find(day.outline.branches, maker) is not none
    )
  }
}

fn rename(edit day: Plan, id: BranchId, name: Str, pen: PenId) {
  _ = write_branch(edit day, :existing(id), name, Rule.word("Class", name), :to_pen(pen))
}

type Taking = renamed | sized | shared

test "a pen stays hers, even once its name, its size or its sharing is put back" {
  var day = empty_plan()
  split_by(edit day, none, "Class")
  match each(Taking.all) {
    :renamed => for name in ["Creek", "Bull pen"] { day.change_pen(3, name, none) }
    :sized => for room in [some(9), none] { day.change_pen(3, "Bull pen", room) }
    :shared => for pen in [3, 2] { rename(edit day, 2, "Cow", pen) }
  }

  rename(edit day, 3, "Stag", 3)
  rename(edit day, 3, "Bull", 3)
  remove_branch(edit day, 3)
  expect pen_names(day) == "Calf pen, Cow pen, Bull pen"
}

test "a branch that's sent elsewhere and back keeps its pen, and a new one with its number doesn't" {
  var day = empty_plan()
  split_by(edit day, none, "Class")
  rename(edit day, 3, "Bull", 2)
  is_new = each(false, true)
  if is_new {
    remove_branch(edit day, 3)
    expect write_branch(edit day, :added(Place {}), "Bull", Rule.word("Class", "bull"), :sort_again)
      == 3
  }

  rename(edit day, 3, "Bull", 3)
  rename(edit day, 3, "Stag", 3)
  expect pen_names(day) == "Calf pen, Cow pen, {if is_new { "Bull" } else { "Stag" }} pen"
}
