// Which splits are offered for a bunch. `edits.split` carries one out.
import ./herd { Animal, Herd, Role, key_of }
import ./naming { name_for }
import ./outline { Branch, BranchId }
import ./route { route_of }
import ./rule { Condition, Rule, detail_name }

// A column with more words than this, such as one of notes, isn't offered to split by.
const most_ways = 12

// Where a column's one word in the whole list is one of these, a blank means "no". Elsewhere it's a
// missing detail.
const ticks: List<Text> = ["x", "y", "yes", "true", "1", "*", "✓"]

// Returns the animals that a branch takes, or the whole herd for none.
pub fn bunch_in(branches: [Branch], herd: Herd, within: BranchId?) -> Herd {
  id = within else return herd
  Herd { ..herd, animals: herd.animals.filter(animal => route_of(branches, animal).path.has(id)) }
}

pub data Way { name: Text, rule: Rule }

// `label` is what it splits by, such as "Sex", "calf's Sex" or "pairs".
pub data Split { label: Text, ways: List<Way> }

// Returns the ways to tell apart a bunch of the whole herd.
pub fn splits_of(bunch: Herd, whole: Herd) -> List<Split> {
  claim every split in result {
    every way in split.ways { reads_blanks_only_among_ticks(way.rule, whole) }
  }

  var splits = column_splits(bunch, whole, none)
  if pair_split(bunch.animals) is some(by_pairs) { splits.push(by_pairs) }
  if not are_whole_pairs(bunch.animals) { return splits }
  splits + relative_splits(bunch, whole, :calf) + relative_splits(bunch, whole, :cow)
}

// Only a check on marks is ever answered from a blank.
spec fn reads_blanks_only_among_ticks(rule: Rule, whole: Herd) -> Bool {
  every condition in rule.conditions {
    if condition.check is :marked | :unmarked {
      any tick in ticks {
        every animal in whole.animals {
          if animal.details.get(condition.column) is some(:word(key, _)) { key == tick }
        }
      }
    }
  }
}

fn relative_splits(bunch: Herd, whole: Herd, whose: Role) -> List<Split> {
  animals = bunch.animals.filter(it => it.bond is :paired(role, _) and role == whose)
  column_splits(Herd { ..bunch, animals }, whole, whose)
}

fn pair_split(animals: [Animal]) -> Split? {
  claim every whole: Herd {
    if result is some(split) {
      every way in split.ways { reads_blanks_only_among_ticks(way.rule, whole) }
    }
  }

  (paired, single) =
    (animals.count(it => it.bond is :paired(_, _)), animals.count(it => it.bond is :single))
  if paired == 0 or single == 0 { return none }
  ways = [Rule.in_pair(), Rule.not_in_pair()].map(rule => way_of(rule, none))
  Split { label: "pairs", ways: if paired >= single { ways } else { ways.reversed() } }
}

// Whether each animal is in a clear pair, and the rest of that pair is here too.
fn are_whole_pairs(animals: [Animal]) -> Bool {
  var absent = Map<Size, Int>()
  for animal in animals {
    :paired(_, pair) = animal.bond else return false
    absent.get_or_insert(pair.cow.at, 1 + pair.calves.size) -= 1
  }

  absent.all((_, head) => head == 0)
}

// With `whose`, the bunch is just the calves or the cows of the pairs that are to be split.
fn column_splits(bunch: Herd, whole: Herd, whose: Role?) -> List<Split> {
  claim every split in result {
    every way in split.ways { reads_blanks_only_among_ticks(way.rule, whole) }
  }

  var splits = List<Split>()
  for at, column in bunch.columns {
    if at == bunch.tag_column or at == bunch.mother_column { continue }
    useful =
      rules_by(column, bunch, whole).filter(rule => bunch.animals.any(it => rule.judge(it) == :yes))
    if not 2 <= useful.size <= most_ways { continue }
    splits.push(Split {
      label: detail_name(whose, column),
      ways: useful.map(rule => way_of(rule, whose)),
    })
  }

  splits
}

fn way_of(own: Rule, whose: Role?) -> Way {
  claim every whole: Herd {
    reads_blanks_only_among_ticks(result.rule, whole) == reads_blanks_only_among_ticks(own, whole)
  }

  rule = Rule { conditions: own.conditions.map(it => Condition { ..it, whose }) }
  Way { name: name_for(rule), rule }
}

// Words are cut out largest first, which takes the fewest passes. Numbers are split in the middle.
fn rules_by(column: Str, bunch: Herd, whole: Herd) -> List<Rule> {
  claim every rule in result { reads_blanks_only_among_ticks(rule, whole) }

  if has_only_ticks(whole, key_of(column)) {
    return [Rule.of(column, :unmarked), Rule.of(column, :marked)]
  }

  words = bunch.words_in(column)
  if bunch.median_of(column) is some(middle) and words.size > 2 {
    return [Rule.of(column, :at_least(middle)), Rule.of(column, :under(middle))]
  }

  words.sorted_by(word => -word.head).map(word => Rule.word(column, word.text))
}

fn has_only_ticks(herd: Herd, column: Str) -> Bool {
  ticks.any(
    tick => herd.animals.all(it => it.details.get(column) is not some(:word(key, _)) or key == tick)
  )
}
