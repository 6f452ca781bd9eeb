// A rule while it's being typed, which may not make sense yet.
import ./herd { Herd, key_of }
import ./rule { Check, Condition, Rule }

pub table Kind | label: Str {
  one_of       | "is"
  none_of      | "isn't"
  under        | "is under"
  at_least     | "is at least"
  marked       | "is marked"
  unmarked     | "isn't marked"
}

pub data Clause { column: Text, kind: Kind = :one_of, words: List<Text> = [], limit: Text = "" }

// Starts a clause in the way that suits what the column holds.
pub fn Clause.about(column: Str, cattle: Herd) -> Clause {
  clause = Clause { column: key_of(column) }
  at = cattle.columns.find_where(it => key_of(it) == clause.column)
  if at == cattle.tag_column or at == cattle.mother_column { return clause }
  middle = cattle.median_of(column) else return clause
  Clause { ..clause, kind: :at_least, limit: "{middle}" }
}

pub fn clauses_of(written: Rule) -> List<Clause> {
  written.conditions.map(condition => {
    column = condition.column
    match condition.check {
      :one_of(words) => Clause { column, kind: :one_of, words }
      :none_of(words) => Clause { column, kind: :none_of, words }
      :under(limit) => Clause { column, kind: :under, limit: "{limit}" }
      :at_least(limit) => Clause { column, kind: :at_least, limit: "{limit}" }
      :marked => Clause { column, kind: :marked }
      :unmarked => Clause { column, kind: :unmarked }
    }
  })
}

fn Clause.check(self) -> Check? {
  if @kind is :one_of | :none_of and @words.is_empty() { return none }
  match @kind {
    :one_of => :one_of(@words)
    :none_of => :none_of(@words)
    :under => :under(try @limit.trim().parse_digits(10))
    :at_least => :at_least(try @limit.trim().parse_digits(10))
    :marked => :marked
    :unmarked => :unmarked
  }
}

pub const unfinished_rule =
  "Finish each condition with a word from the list or a whole number, or remove it."

// Returns none while any clause is unfinished.
pub fn rule_of(clauses: [Clause]) -> Rule? {
  var conditions = List<Condition>()
  for clause in clauses {
    conditions.push(Condition { column: clause.column, check: try clause.check() })
  }

  Rule { conditions }
}

test "a rule that's opened and saved is unchanged" {
  checks: List<Check> = [
    :one_of(["a", "b"]),
    :none_of(["a"]),
    :under(5),
    :at_least(7),
    :marked,
    :unmarked,
  ]
  written = Rule { conditions: checks.map(check => Condition { column: "age", check }) }
  expect rule_of(clauses_of(written)) == written
}
