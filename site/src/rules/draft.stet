// A rule while it's being typed, which may not make sense yet.
import ./herd { Herd, Role, key_of }
import ./rule { Check, Condition, Rule }

pub table Kind | label: Str {
  one_of       | "is"
  none_of      | "isn't"
  under        | "is under"
  at_least     | "is at least"
  marked       | "is marked"
  unmarked     | "isn't marked"
}

// Whom a clause asks about. A subject with no column is a whole condition, and needs no test.
pub table Subject | label: Str        | has_column: Bool | whose: Role? {
  own             | "Its own"         | true             | none
  cow             | "Cow's"           | true             | some(:cow)
  calf            | "Calf's"          | true             | some(:calf)
  in_pair         | "Is in a pair"    | false            | none
  not_in_pair     | "Isn't in a pair" | false            | none
}

// `typed` is the unpicked text in its field of words. The `id` keeps that field with its clause
// when another is removed.
pub data Clause {
  key id: Int = 0,
  subject: Subject = :own,
  column: Text,
  kind: Kind = :one_of,
  words: List<Text> = [],
  typed: Text = "",
  limit: Text = "",
}

// Starts a clause in the way that suits what the column holds.
pub fn Clause.about(column: Str, cattle: Herd) -> Clause {
  clause = Clause { column: key_of(column) }
  at = cattle.columns.find_where(it => key_of(it) == clause.column)
  if at == cattle.tag_column or at == cattle.mother_column { return clause }
  middle = cattle.median_of(column) else return clause
  Clause { ..clause, kind: :at_least, limit: "{middle}" }
}

// A condition on being in a pair has no column, so it takes `fresh`'s, in case its subject changes.
pub fn clauses_of(written: Rule, fresh: Clause) -> List<Clause> {
  var clauses = written.conditions.map(condition => {
    subject: Subject = match condition.whose {
      none => :own
      some(:cow) => :cow
      some(:calf) => :calf
    }

    column = condition.column
    match condition.check {
      :one_of(words) => Clause { subject, column, kind: :one_of, words }
      :none_of(words) => Clause { subject, column, kind: :none_of, words }
      :under(limit) => Clause { subject, column, kind: :under, limit: "{limit}" }
      :at_least(limit) => Clause { subject, column, kind: :at_least, limit: "{limit}" }
      :marked => Clause { subject, column, kind: :marked }
      :unmarked => Clause { subject, column, kind: :unmarked }
      :in_pair => Clause { ..fresh, subject: :in_pair }
      :not_in_pair => Clause { ..fresh, subject: :not_in_pair }
    }
  })

  for at in 0..clauses.size { clauses[at].id = at }
  clauses
}

fn Clause.condition(self) -> Condition? {
  if @subject.has_column {
    Condition { column: @column, check: try @check(), whose: @subject.whose }
  } else if @subject == :in_pair {
    Condition.in_pair()
  } else {
    Condition.not_in_pair()
  }
}

fn Clause.check(self) -> Check? {
  has_words = not @words.is_empty() and key_of(@typed).is_empty()
  if @kind is :one_of | :none_of and not has_words { return none }
  match @kind {
    :one_of => :one_of(@words)
    :none_of => :none_of(@words)
    :under => :under(try @limit.trim().parse_digits(10))
    :at_least => :at_least(try @limit.trim().parse_digits(10))
    :marked => :marked
    :unmarked => :unmarked
  }
}

pub const unfinished_rule =
  "Finish each condition with a word from the list or a whole number, or remove it."

// Returns none while any clause is unfinished.
pub fn rule_of(clauses: [Clause]) -> Rule? {
  // No word that's shown, picked or only typed, is left out of the rule. This names the
  // subjects itself, so that a slip in their table can't excuse one.
  claim if result is some(rule) {
    rule.conditions.size == clauses.size and every at, clause in clauses {
      if clause.subject is :own | :cow | :calf and clause.kind is :one_of | :none_of {
        key_of(clause.typed).is_empty() and match rule.conditions[at].check {
          :one_of(words) => clause.kind == :one_of and words == clause.words
          :none_of(words) => clause.kind == :none_of and words == clause.words
          else => false
        }
      }
    }
  }

  var conditions = List<Condition>()
  for clause in clauses { conditions.push(try clause.condition()) }
  Rule { conditions }
}

test "a rule that's opened and saved is unchanged" {
  checks: List<Check> = [
    :one_of(["a", "b"]),
    :none_of(["a"]),
    :under(5),
    :at_least(7),
    :marked,
    :unmarked,
  ]
  whose = each(none, some(Role.cow), some(Role.calf))
  var written = Rule { conditions: checks.map(check => Condition { column: "age", check, whose }) }
  written.add(each(Rule.in_pair(), Rule.not_in_pair()))
  expect rule_of(clauses_of(written, Clause { column: "sex" })) == written
}
