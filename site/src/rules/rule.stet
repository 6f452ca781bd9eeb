// What the person at the gate looks for, such as "Sex is steer, and Weight is under 500".
import json { Json }
import ./herd { Animal, Detail, Herd, Relative, Role, key_of }

// The words are keys, as `key_of` gives them.
pub type Check =
  | one_of(words: List<Text>)
  | none_of(words: List<Text>)
  | under(limit: Int)
  | at_least(limit: Int)
  | marked
  | unmarked
  | in_pair
  | not_in_pair

// `column` is the key of a heading. It's asked of the animal itself, unless `whose` says that it's
// asked of the cow or the calf in its pair. A check on being in a pair uses neither.
pub data Condition { column: Text, check: Check, whose: Role? = none }

// A saved condition always has a column, so one on being in a pair is given this, which isn't read.
const no_column = ""

pub fn Condition.in_pair() -> Condition { Condition { column: no_column, check: :in_pair } }
pub fn Condition.not_in_pair() -> Condition { Condition { column: no_column, check: :not_in_pair } }

pub fn Condition.has_column(self) -> Bool { @check is not :in_pair | :not_in_pair }
pub fn Condition.is_about_pair(self) -> Bool { @whose is not none or not @has_column() }

// An animal has to meet every condition, so a rule that has none takes any animal.
pub data Rule { conditions: List<Condition> = [] }
pub Rule is Json

// These fill a cell, but are no mark. A spreadsheet pastes an unticked box as FALSE.
const refusals: List<Text> = ["no", "n", "false", "0", "none"]

pub type Verdict = yes | no | cannot_tell

fn verdict(fits: Bool) -> Verdict {
  if fits { :yes } else { :no }
}

// A blank only answers a check that asks about marks, as for a Cull column with an x here and
// there.
fn Check.judge(self, detail: Detail) -> Verdict {
  match (self, detail) {
    (:one_of(words), :word(key, _)) => verdict(words.has(key))
    (:none_of(words), :word(key, _)) => verdict(not words.has(key))
    (:under(limit), :word(_, some(number))) => verdict(number < limit)
    (:at_least(limit), :word(_, some(number))) => verdict(number >= limit)
    (:marked, :word(key, _)) => verdict(not refusals.has(key))
    (:unmarked, :word(key, _)) => verdict(refusals.has(key))
    (:marked, :blank) => :no
    (:unmarked, :blank) => :yes
    else => :cannot_tell
  }
}

// Judges one animal's details, whoever's they are.
fn Condition.judge_details(self, details: Map<Text, Detail>) -> Verdict {
  // No animal is ever sorted on a guess.
  claim if details.get(@column) is none | some(:unsure) { result == :cannot_tell }
  claim if details.get(@column) is some(:blank) {
    (result != :cannot_tell) == (@check is :marked | :unmarked)
  }

  // An animal that's just at a limit is "at least" that, and not "under" it.
  claim if details.get(@column) is some(:word(key, number)) {
    (result == :yes) == match @check {
      :one_of(words) => words.has(key)
      :none_of(words) => not words.has(key)
      :under(limit) => number is some(it) and it < limit
      :at_least(limit) => number is some(it) and it >= limit
      :marked => not refusals.has(key)
      :unmarked => refusals.has(key)
      :in_pair | :not_in_pair => false
    }
  }

  // A cow with nothing or "no" under Cull is never taken for one that's marked to go.
  claim if details.get(@column) is some(:blank) { (result == :yes) == (@check == :unmarked) }
  claim if @check == :marked and details.get(@column) is some(:word(key, _)) {
    if key == "no" or key == "false" { result == :no }
  }

  // No animal is held back whose detail is there.
  claim if @has_column() and details.get(@column) is some(:word(_, number)) {
    (result == :cannot_tell) == (number is none and @check is :under(_) | :at_least(_))
  }

  @check.judge(details.get(@column) else return :cannot_tell)
}

// One calf that fits is enough.
fn Condition.judge_calves(self, calves: [Relative]) -> Verdict {
  if calves.any(calf => @judge_details(calf.details) == :yes) { return :yes }
  if calves.all(calf => @judge_details(calf.details) == :no) { :no } else { :cannot_tell }
}

pub fn Condition.judge(self, animal: Animal) -> Verdict {
  claim if @whose is none and @has_column() { result == @judge_details(animal.details) }

  // Nothing is answered from an unclear pair.
  claim if (@whose is not none or @check is :in_pair | :not_in_pair) and animal.bond is :unclear {
    result == :cannot_tell
  }

  // An animal in no pair fits nothing about a cow or a calf, even with "isn't".
  claim if @is_about_pair() and animal.bond is :single {
    result == if @check == :not_in_pair { :yes } else { :no }
  }

  claim if animal.bond is :paired(_, _) and @check == :in_pair { result == :yes }
  claim if animal.bond is :paired(_, _) and @check == :not_in_pair { result == :no }

  // A pair fits if one of those asked about plainly does, and doesn't only if each plainly doesn't.
  claim if animal.bond is :paired(_, pair) and @whose is some(role) and @has_column() {
    asked = if role == :cow { [pair.cow][..] } else { pair.calves[..] }
    (result == :yes) == (any it in asked { @judge_details(it.details) == :yes })
      and (result == :no) == (every it in asked { @judge_details(it.details) == :no })
  }

  if not @is_about_pair() { return @judge_details(animal.details) }
  match animal.bond {
    :unclear => :cannot_tell
    :single => verdict(@check is :not_in_pair)
    :paired(_, _) if not @has_column() => verdict(@check is :in_pair)
    :paired(_, pair) if @whose == :cow => @judge_details(pair.cow.details)
    :paired(_, pair) => @judge_calves(pair.calves)
  }
}

// Where a cell isn't in doubt, exactly one of "is marked" and "isn't marked" fits it.
pub proof fn is_marked_or_not(animal: Animal, column: Text) {
  require animal.details.get(column) is some(:blank) | some(:word(_, _))

  spec marked = Condition { column, check: :marked }.judge(animal)
  spec unmarked = Condition { column, check: :unmarked }.judge(animal)
  claim (marked, unmarked) is (:yes, :no) | (:no, :yes)
}

// One plain "no" settles it, so a bull needs no pregnancy check to be told from a bred cow.
pub fn Rule.judge(self, animal: Animal) -> Verdict {
  claim (result == :yes) == every condition in @conditions { condition.judge(animal) == :yes }
  claim (result == :no) == any condition in @conditions { condition.judge(animal) == :no }

  if @conditions.any(condition => condition.judge(animal) == :no) { return :no }
  if @conditions.all(condition => condition.judge(animal) == :yes) { :yes } else { :cannot_tell }
}

// "Is steer or bull" is the same condition as "is bull or steer".
pub fn Rule.has(self, wanted: Condition) -> Bool {
  @conditions.any(
    it => it.whose == wanted.whose
      and it.column == wanted.column
      and it.check.is_same_as(wanted.check)
  )
}

fn Check.is_same_as(self, other: Check) -> Bool {
  match (self, other) {
    (:one_of(ours), :one_of(theirs)) | (:none_of(ours), :none_of(theirs)) =>
      ours.all(word => theirs.has(word)) and theirs.all(word => ours.has(word))
    else => self == other
  }
}

// Adds the other rule's conditions, except those that it has already.
pub fn Rule.add(edit self, other: Rule) {
  claim every animal: Animal {
    (@judge(animal) == :yes) == (old @judge(animal) == :yes and other.judge(animal) == :yes)
  }

  for done, condition in other.conditions {
    invariant every animal: Animal {
      (@judge(animal) == :yes)
        == (old @judge(animal) == :yes
          and every it in other.conditions[..done] { it.judge(animal) == :yes })
    }

    if not @has(condition) { @conditions.push(condition) }
  }
}

// What a condition lacks, when it can't tell.
pub type Gap = detail(whose: Role?, column: Text) | unclear_pair

fn Condition.gap(self, animal: Animal) -> Gap {
  if @is_about_pair() and animal.bond is :unclear {
    :unclear_pair
  } else {
    :detail(@whose, @column)
  }
}

pub spec fn Condition.lacks(self, gap: Gap, animal: Animal) -> Bool {
  can_look = not @is_about_pair() or animal.bond is not :unclear
  @judge(animal) == :cannot_tell and match gap {
    :detail(whose, column) => can_look and whose == @whose and column == @column
    :unclear_pair => not can_look
  }
}

// Returns what the rule asks about, and has nothing to go by.
pub fn Rule.missing_from(self, animal: Animal) -> List<Gap> {
  claim every gap: Gap {
    result.has(gap) == any it in @conditions { it.lacks(gap, animal) }
  }

  unanswered = @conditions.filter(condition => condition.judge(animal) == :cannot_tell)
  Set.of(unanswered.map(condition => condition.gap(animal))).keys()
}

// Returns the columns that the rule asks about, and that the list doesn't have at all.
pub fn Rule.absent_columns(self, herd: Herd) -> List<Text> {
  absent = @conditions.filter(it => it.has_column() and not herd.has_column(it.column))
  Set.of(absent.map(it => it.column)).keys()
}

pub fn Rule.describe(self) -> Text {
  if @conditions.is_empty() { return "all that are left" }
  @conditions.map(condition => condition.describe()).join(", ")
}

fn Condition.describe(self) -> Text {
  if @has_column() {
    "{detail_name(@whose, @column)} {@check.describe()}"
  } else {
    @check.describe()
  }
}

// That's "sex", or "calf's sex".
pub fn detail_name(whose: Role?, column: Str) -> Text {
  if whose is some(role) { "{role.name}'s {column}" } else { column }
}

fn Check.describe(self) -> Text {
  match self {
    :one_of(words) => "is {words.join(" or ")}"
    :none_of(words) => "isn't {words.join(" or ")}"
    :under(limit) => "under {limit}"
    :at_least(limit) => "{limit} or more"
    :marked => "is marked"
    :unmarked => "isn't marked"
    :in_pair => "is in a pair"
    :not_in_pair => "isn't in a pair"
  }
}

pub fn Rule.of(column: Str, take check: Check, whose: Role? = none) -> Rule {
  Rule { conditions: [Condition { column: key_of(column), check, whose }] }
}

pub fn Rule.word(column: Str, word: Str, whose: Role? = none) -> Rule {
  Rule.of(column, :one_of([key_of(word)]), whose)
}

pub fn Rule.in_pair() -> Rule { Rule { conditions: [Condition.in_pair()] } }
pub fn Rule.not_in_pair() -> Rule { Rule { conditions: [Condition.not_in_pair()] } }
