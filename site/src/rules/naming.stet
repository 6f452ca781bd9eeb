// What a branch is called until she names it.
import unicode
import ./outline { Branch }
import ./rule { Rule, detail_name }

// Such a branch is renamed whenever its rule changes. A plan doesn't record who named a branch, so
// a name that's just the one that its rule suggests counts as none.
pub fn goes_by_rule(branch: Branch) -> Bool { branch.name == name_for(branch.rule) }

pub fn given_name(branch: Branch) -> Text {
  if goes_by_rule(branch) { "" } else { branch.name }
}

// Names a branch that hasn't been given a name.
pub fn name_for(rule: Rule) -> Text {
  first = rule.conditions.first() else return "The rest"
  (detail, is_own) = (detail_name(first.whose, first.column), first.whose is none)
  name: Text = match first.check {
    // A short word such as "yes" or "B" means nothing without its column.
    :one_of(words) if is_own and not words.any(it => it.size < 3 or it == "yes") =>
      words.join(" or ")
    :one_of(words) => "{detail} {words.join(" or ")}"
    :none_of(words) if is_own => "not {words.join(" or ")}"
    :none_of(words) => "{detail} not {words.join(" or ")}"
    :under(limit) => "{detail} under {limit}"
    :at_least(limit) => "{detail} {limit} and up"
    :marked => if is_own { detail } else { "{detail} marked" }
    :unmarked => if is_own { "not {detail}" } else { "{detail} not marked" }
    :in_pair => "in a pair"
    :not_in_pair => "not in a pair"
  }

  var capitalized = ""
  for letter in name.chars {
    capitalized.add(if capitalized.is_empty() { unicode.upper("{letter}") } else { "{letter}" })
  }

  capitalized
}
