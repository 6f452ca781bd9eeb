// Adding, changing, moving and removing branches.
import unicode
import ./herd { Animal, Herd, Role, key_of }
import ./moves { Move, Place, moved, put_in, take_out }
import ./outline { Branch, BranchId, Next, Outline, PenId }
import ./pens { Pen }
import ./plan { Plan }
import ./route { route_of }
import ./rule { Condition, Rule, detail_name }

// A column with more words than this, such as one of notes, isn't offered to split by.
const most_ways = 12

// Where a column's one word in the whole list is one of these, a blank means "no". Elsewhere it's a
// missing detail.
const ticks: List<Text> = ["x", "y", "yes", "true", "1", "*", "✓"]

pub type Target = existing(BranchId) | added(Place)
pub type Onward = to_pen(PenId) | to_new_pen | sort_again

// Returns the branch's id. Sending a branch to a pen removes whatever was under it.
pub fn write_branch(
  edit day: Plan,
  target: Target,
  name: Str,
  rule: Rule,
  onward: Onward,
) -> BranchId {
  claim every id, pen in old day.pens {
    (target == :existing(result) and pen.made_for == result) or is_as_it_was(pen, day.pens.get(id))
  }

  // A pen that's shared is hers.
  claim if onward is :to_pen(id) and day.pens.get(id)?.made_for is some(maker) { maker == result }

  id = if target is :existing(own) { own } else { outline.unused_id(day.outline.branches) }

  for other, edit pen in day.pens {
    // A new branch may have the number of one that has gone, but doesn't inherit its pens.
    is_orphan = pen.made_for == id and target is :added(_)
    is_shared = pen.made_for != id and onward == :to_pen(other)
    if is_orphan or is_shared { pen.made_for = none }
  }

  pen: PenId? = match onward {
    :to_pen(chosen) => chosen
    :to_new_pen => day.add_pen(Pen { name: free_pen_name(day, name), made_for: id })
    :sort_again => none
  }

  if outline.find(day.outline.branches, id) is some(was)
      and pen is some(kept)
      and was.next == :pen(kept) {
    rename_pen_for(edit day, was, name)
  }

  var branches = copy day.outline.branches
  match target {
    :existing(_) => outline.update(edit branches, id, name, rule, pen)
    :added(place) => {
      next: Next = if pen is some(own) { :pen(own) } else { :sorts([]) }
      _ = put_in(edit branches, Branch { id, name, rule, next }, place)
    }
  }

  day.outline = Outline(branches)
  id
}

fn free_pen_name(day: Plan, branch_name: Str) -> Text {
  var name = "{branch_name} pen", number = 1
  while day.pen_named(name) is not none {
    number += 1
    name = "{branch_name} pen {number}"
  }

  name
}

// A pen that was named after a rule, such as "Weight under 500 pen", mustn't go on giving an old
// one.
fn rename_pen_for(edit day: Plan, was: Branch, new_name: Str) {
  if new_name == was.name or not given_name(was).is_empty() { return }
  id = pen_made_for(day, was) else return
  day.pens[id] = Pen { name: free_pen_name(day, new_name), made_for: was.id }
}

fn drop_pen_for(edit day: Plan, branch: Branch) {
  if pen_made_for(day, branch) is some(id) { day.remove_pen(id) }
}

// Returns the pen that a branch ends in, if the page made it for that one and it still has its
// name.
fn pen_made_for(day: Plan, branch: Branch) -> PenId? {
  :pen(id) = branch.next else return none
  pen = try day.pens.get(id)
  if pen.made_for == branch.id and pen.name.starts_with("{branch.name} pen") { id } else { none }
}

// A pen may become hers, but never the page's.
spec fn is_as_it_was(was: Pen, now: Pen?) -> Bool {
  now == was or now == Pen { ..was, made_for: none }
}

pub fn move_branch(edit day: Plan, move: Move) {
  claim if moved(old day.outline.branches, move) returns after {
    day.outline.branches == (after else old day.outline.branches)
  }

  day.outline = Outline(moved(day.outline.branches, move) else return)
}

pub fn remove_branch(edit day: Plan, id: BranchId) {
  // The only pens that go were made for branches that go.
  claim every pen_id, pen in old day.pens {
    day.pens.get(pen_id) == pen
      or (pen.made_for is some(maker) and outline.id_count(day.outline.branches, maker) == 0)
  }

  var branches = copy day.outline.branches
  removed = take_out(edit branches, id) else return
  day.outline = Outline(branches)
  for branch in outline.flatten([removed]) { drop_pen_for(edit day, branch) }
}

// Returns the animals that a branch takes, or the whole herd for none.
pub fn bunch_in(branches: [Branch], herd: Herd, within: BranchId?) -> Herd {
  id = within else return herd
  Herd { ..herd, animals: herd.animals.filter(animal => route_of(branches, animal).path.has(id)) }
}

pub data Way { name: Text, rule: Rule }

// `label` is what it splits by, such as "Sex", "calf's Sex" or "pairs".
pub data Split { label: Text, ways: List<Way> }

// Returns the ways to tell apart a bunch of the whole herd.
pub fn splits_of(bunch: Herd, whole: Herd) -> List<Split> {
  claim every split in result {
    every way in split.ways { reads_blanks_only_among_ticks(way.rule, whole) }
  }

  var splits = column_splits(bunch, whole, none)
  if pair_split(bunch.animals) is some(by_pairs) { splits.push(by_pairs) }
  if not are_whole_pairs(bunch.animals) { return splits }
  splits + relative_splits(bunch, whole, :calf) + relative_splits(bunch, whole, :cow)
}

// Only a check on marks is ever answered from a blank.
spec fn reads_blanks_only_among_ticks(rule: Rule, whole: Herd) -> Bool {
  every condition in rule.conditions {
    if condition.check is :marked | :unmarked {
      any tick in ticks {
        every animal in whole.animals {
          if animal.details.get(condition.column) is some(:word(key, _)) { key == tick }
        }
      }
    }
  }
}

fn relative_splits(bunch: Herd, whole: Herd, whose: Role) -> List<Split> {
  animals = bunch.animals.filter(it => it.bond is :paired(role, _) and role == whose)
  column_splits(Herd { ..bunch, animals }, whole, whose)
}

fn pair_split(animals: [Animal]) -> Split? {
  claim every whole: Herd {
    if result is some(split) {
      every way in split.ways { reads_blanks_only_among_ticks(way.rule, whole) }
    }
  }

  (paired, single) =
    (animals.count(it => it.bond is :paired(_, _)), animals.count(it => it.bond is :single))
  if paired == 0 or single == 0 { return none }
  ways = [Rule.in_pair(), Rule.not_in_pair()].map(rule => way_of(rule, none))
  Split { label: "pairs", ways: if paired >= single { ways } else { ways.reversed() } }
}

// Whether each animal is in a clear pair, and the rest of that pair is here too.
fn are_whole_pairs(animals: [Animal]) -> Bool {
  var absent = Map<Size, Int>()
  for animal in animals {
    :paired(_, family) = animal.bond else return false
    absent.get_or_insert(family.cow.at, 1 + family.calves.size) -= 1
  }

  absent.all((_, head) => head == 0)
}

// With `whose`, the bunch is just the calves or the cows of the pairs that are to be split.
fn column_splits(bunch: Herd, whole: Herd, whose: Role?) -> List<Split> {
  claim every split in result {
    every way in split.ways { reads_blanks_only_among_ticks(way.rule, whole) }
  }

  var splits = List<Split>()
  for at, column in bunch.columns {
    if at == bunch.tag_column or at == bunch.mother_column { continue }
    useful =
      rules_by(column, bunch, whole).filter(rule => bunch.animals.any(it => rule.judge(it) == :yes))
    if not 2 <= useful.size <= most_ways { continue }
    splits.push(Split {
      label: detail_name(whose, column),
      ways: useful.map(rule => way_of(rule, whose)),
    })
  }

  splits
}

fn way_of(own: Rule, whose: Role?) -> Way {
  claim every whole: Herd {
    reads_blanks_only_among_ticks(result.rule, whole) == reads_blanks_only_among_ticks(own, whole)
  }

  rule = Rule { conditions: own.conditions.map(it => Condition { ..it, whose }) }
  Way { name: name_for(rule), rule }
}

// Words are cut out largest first, which takes the fewest passes. Numbers are split in the middle.
fn rules_by(column: Str, bunch: Herd, whole: Herd) -> List<Rule> {
  claim every rule in result { reads_blanks_only_among_ticks(rule, whole) }

  if has_only_ticks(whole, key_of(column)) {
    return [Rule.of(column, :unmarked), Rule.of(column, :marked)]
  }

  words = bunch.words_in(column)
  if bunch.median_of(column) is some(middle) and words.size > 2 {
    return [Rule.of(column, :at_least(middle)), Rule.of(column, :under(middle))]
  }

  words.sorted_by(word => -word.head).map(word => Rule.word(column, word.text))
}

fn has_only_ticks(herd: Herd, column: Str) -> Bool {
  ticks.any(
    tick => herd.animals.all(it => it.details.get(column) is not some(:word(key, _)) or key == tick)
  )
}

// Sorts an ending further, or starts an empty outline, with a new pen for each way.
pub fn split(edit day: Plan, within: BranchId?, ways: [Way]) {
  claim every id, pen in old day.pens {
    (within is not none and pen.made_for == within) or is_as_it_was(pen, day.pens.get(id))
  }

  if within is some(id) {
    branch = outline.find(day.outline.branches, id) else return
    _ = write_branch(edit day, :existing(id), branch.name, branch.rule, :sort_again)
    drop_pen_for(edit day, branch)
  }

  for way in ways {
    _ = write_branch(edit day, :added(Place { parent: within }), way.name, way.rule, :to_new_pen)
  }
}

// This is empty if the name is just the one that its rule suggests, which then follows the rule.
pub fn given_name(branch: Branch) -> Text {
  if branch.name == name_for(branch.rule) { "" } else { branch.name }
}

// Names a branch that hasn't been given a name.
pub fn name_for(rule: Rule) -> Text {
  first = rule.conditions.first() else return "The rest"
  (detail, is_own) = (detail_name(first.whose, first.column), first.whose is none)
  name: Text = match first.check {
    // A short word such as "yes" or "B" means nothing without its column.
    :one_of(words) if is_own and not words.any(it => it.size < 3 or it == "yes") =>
      words.join(" or ")
    :one_of(words) => "{detail} {words.join(" or ")}"
    :none_of(words) if is_own => "not {words.join(" or ")}"
    :none_of(words) => "{detail} not {words.join(" or ")}"
    :under(limit) => "{detail} under {limit}"
    :at_least(limit) => "{detail} {limit} and up"
    :marked => if is_own { detail } else { "{detail} marked" }
    :unmarked => if is_own { "not {detail}" } else { "{detail} not marked" }
    :in_pair => "in a pair"
    :not_in_pair => "not in a pair"
  }

  var capitalized = ""
  for letter in name.chars {
    capitalized.add(if capitalized.is_empty() { unicode.upper("{letter}") } else { "{letter}" })
  }

  capitalized
}
