// What the person at the gate looks for, such as "Sex is steer, and Weight is under 500".
import json { Json }
import ./herd { Animal, Detail, Herd, key_of }

// The words are keys, as `key_of` gives them.
pub type Check =
  | one_of(words: List<Text>)
  | none_of(words: List<Text>)
  | under(limit: Int)
  | at_least(limit: Int)
  | marked
  | unmarked

// `column` is the key of a heading.
pub data Condition { column: Text, check: Check }

// An animal has to meet every condition, so a rule that has none takes any animal.
pub data Rule { conditions: List<Condition> = [] }
pub Rule is Json

// These fill a cell, but are no mark. A spreadsheet pastes an unticked box as FALSE.
const refusals: List<Text> = ["no", "n", "false", "0", "none"]

pub type Verdict = yes | no | cannot_tell

fn verdict(fits: Bool) -> Verdict {
  if fits { :yes } else { :no }
}

// A blank only answers a check that asks about marks, as for a Cull column with an x here and
// there.
fn Check.judge(self, detail: Detail) -> Verdict {
  match (self, detail) {
    (:one_of(words), :word(key, _)) => verdict(words.has(key))
    (:none_of(words), :word(key, _)) => verdict(not words.has(key))
    (:under(limit), :word(_, some(number))) => verdict(number < limit)
    (:at_least(limit), :word(_, some(number))) => verdict(number >= limit)
    (:marked, :word(key, _)) => verdict(not refusals.has(key))
    (:unmarked, :word(key, _)) => verdict(refusals.has(key))
    (:marked, :blank) => :no
    (:unmarked, :blank) => :yes
    else => :cannot_tell
  }
}

pub fn Condition.judge(self, animal: Animal) -> Verdict {
  // No animal is ever sorted on a guess.
  claim if animal.details.get(@column) is none | some(:unsure) { result == :cannot_tell }
  claim if animal.details.get(@column) is some(:blank) {
    (result != :cannot_tell) == (@check is :marked | :unmarked)
  }

  // An animal that's just at a limit is "at least" that, and not "under" it.
  claim if animal.details.get(@column) is some(:word(key, number)) {
    (result == :yes) == match @check {
      :one_of(words) => words.has(key)
      :none_of(words) => not words.has(key)
      :under(limit) => number is some(it) and it < limit
      :at_least(limit) => number is some(it) and it >= limit
      :marked => not refusals.has(key)
      :unmarked => refusals.has(key)
    }
  }

  // A cow with nothing or "no" under Cull is never taken for one that's marked to go.
  claim if animal.details.get(@column) is some(:blank) { (result == :yes) == (@check == :unmarked) }
  claim if @check == :marked and animal.details.get(@column) is some(:word(key, _)) {
    if key == "no" or key == "false" { result == :no }
  }

  // No animal is held back whose detail is there.
  claim if animal.details.get(@column) is some(:word(_, number)) {
    (result == :cannot_tell) == (number is none and @check is :under(_) | :at_least(_))
  }

  @check.judge(animal.details.get(@column) else return :cannot_tell)
}

// Where a cell isn't in doubt, exactly one of "is marked" and "isn't marked" fits it.
pub proof fn is_marked_or_not(animal: Animal, column: Text) {
  require animal.details.get(column) is some(:blank) | some(:word(_, _))

  spec marked = Condition { column, check: :marked }.judge(animal)
  spec unmarked = Condition { column, check: :unmarked }.judge(animal)
  claim (marked, unmarked) is (:yes, :no) | (:no, :yes)
}

// One plain "no" settles it, so a bull needs no pregnancy check to be told from a bred cow.
pub fn Rule.judge(self, animal: Animal) -> Verdict {
  claim (result == :yes) == every condition in @conditions { condition.judge(animal) == :yes }
  claim (result == :no) == any condition in @conditions { condition.judge(animal) == :no }

  if @conditions.any(condition => condition.judge(animal) == :no) { return :no }
  if @conditions.all(condition => condition.judge(animal) == :yes) { :yes } else { :cannot_tell }
}

// "Is steer or bull" is the same condition as "is bull or steer".
pub fn Rule.has(self, wanted: Condition) -> Bool {
  @conditions.any(it => it.column == wanted.column and it.check.is_same_as(wanted.check))
}

fn Check.is_same_as(self, other: Check) -> Bool {
  match (self, other) {
    (:one_of(ours), :one_of(theirs)) | (:none_of(ours), :none_of(theirs)) =>
      ours.all(word => theirs.has(word)) and theirs.all(word => ours.has(word))
    else => self == other
  }
}

// Adds the other rule's conditions, except those that it has already.
pub fn Rule.add(edit self, other: Rule) {
  claim every animal: Animal {
    (@judge(animal) == :yes) == (old @judge(animal) == :yes and other.judge(animal) == :yes)
  }

  for done, condition in other.conditions {
    invariant every animal: Animal {
      (@judge(animal) == :yes)
        == (old @judge(animal) == :yes
          and every it in other.conditions[..done] { it.judge(animal) == :yes })
    }

    if not @has(condition) { @conditions.push(condition) }
  }
}

// Returns the columns that the rule asks about, and in which the animal has nothing to go by.
pub fn Rule.missing_from(self, animal: Animal) -> List<Text> {
  claim every column: Text {
    result.has(column)
      == any it in @conditions { it.column == column and it.judge(animal) == :cannot_tell }
  }

  unanswered = @conditions.filter(condition => condition.judge(animal) == :cannot_tell)
  Set.of(unanswered.map(condition => condition.column)).keys()
}

// Returns the columns that the rule asks about, and that the list doesn't have at all.
pub fn Rule.absent_columns(self, herd: Herd) -> List<Text> {
  Set.of(@conditions.map(it => it.column).filter(column => not herd.has_column(column))).keys()
}

pub fn Rule.describe(self) -> Text {
  if @conditions.is_empty() { return "all that are left" }
  @conditions.map(condition => "{condition.column} {condition.check.describe()}").join(", ")
}

fn Check.describe(self) -> Text {
  match self {
    :one_of(words) => "is {words.join(" or ")}"
    :none_of(words) => "isn't {words.join(" or ")}"
    :under(limit) => "under {limit}"
    :at_least(limit) => "{limit} or more"
    :marked => "is marked"
    :unmarked => "isn't marked"
  }
}

pub fn Rule.of(column: Str, take check: Check) -> Rule {
  Rule { conditions: [Condition { column: key_of(column), check }] }
}

pub fn Rule.word(column: Str, word: Str) -> Rule { Rule.of(column, :one_of([key_of(word)])) }
