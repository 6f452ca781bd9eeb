import ./herd_list

const list = "Tag,Sex,Weight,Cull\n1,Steer,499.9,x\n2,heifer,500,\n3,,heavy,?"

fn verdicts(rule: Rule) -> List<Verdict> { herd_list.read(list).animals.map(it => rule.judge(it)) }

test "each check says yes, says no, or can't tell" {
  expect verdicts(Rule.word("Sex", "STEER")) == [:yes, :no, :cannot_tell]
  expect verdicts(Rule.of("Sex", :none_of(["steer"]))) == [:no, :yes, :cannot_tell]
  expect verdicts(Rule.of("Weight", :under(500))) == [:yes, :no, :cannot_tell]
  expect verdicts(Rule.of("Weight", :at_least(500))) == [:no, :yes, :cannot_tell]
  expect verdicts(Rule.of("Cull", :marked)) == [:yes, :no, :cannot_tell]
  expect verdicts(Rule.of("Cull", :unmarked)) == [:no, :yes, :cannot_tell]
  expect verdicts(Rule {}) == [:yes, :yes, :yes]
}

test "a column that isn't in the list isn't taken for a blank one" {
  rule = Rule.of("Horns", :unmarked)
  expect verdicts(rule) == [:cannot_tell, :cannot_tell, :cannot_tell]
  expect rule.absent_columns(herd_list.read(list)) == ["horns"]
}

test "a rule names each missing column once" {
  rule = Rule {
    conditions: [
      Condition { column: "weight", check: :at_least(400) },
      Condition { column: "weight", check: :under(500) },
      Condition { column: "sex", check: :one_of(["steer", "bull"]) },
    ],
  }

  expect rule.missing_from(herd_list.read(list).animals[2]) == ["weight", "sex"]
  expect rule.describe() == "weight 400 or more, weight under 500, sex is steer or bull"
}
