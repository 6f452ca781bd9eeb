import ./herd_list

const list = "Tag,Sex,Weight,Cull\n1,Steer,499.9,x\n2,heifer,500,\n3,,heavy,?"

fn verdicts(rule: Rule) -> List<Verdict> { herd_list.read(list).animals.map(it => rule.judge(it)) }

test "each check says yes, says no, or can't tell" {
  expect verdicts(Rule.word("Sex", "STEER")) == [:yes, :no, :cannot_tell]
  expect verdicts(Rule.of("Sex", :none_of(["steer"]))) == [:no, :yes, :cannot_tell]
  expect verdicts(Rule.of("Weight", :under(500))) == [:yes, :no, :cannot_tell]
  expect verdicts(Rule.of("Weight", :at_least(500))) == [:no, :yes, :cannot_tell]
  expect verdicts(Rule.of("Cull", :marked)) == [:yes, :no, :cannot_tell]
  expect verdicts(Rule.of("Cull", :unmarked)) == [:no, :yes, :cannot_tell]
  expect verdicts(Rule {}) == [:yes, :yes, :yes]
}

test "a column that isn't in the list isn't taken for a blank one" {
  rule = Rule.of("Horns", :unmarked)
  expect verdicts(rule) == [:cannot_tell, :cannot_tell, :cannot_tell]
  expect rule.absent_columns(herd_list.read(list)) == ["horns"]
}

test "a rule names each missing column once" {
  rule = Rule {
    conditions: [
      Condition { column: "weight", check: :at_least(400) },
      Condition { column: "weight", check: :under(500) },
      Condition { column: "sex", check: :one_of(["steer", "bull"]) },
    ],
  }

  expect rule.missing_from(herd_list.read(list).animals[2]) == ["weight", "sex"]
  expect rule.describe() == "weight 400 or more, weight under 500, sex is steer or bull"
}

// `number` is 0 for a cell that has none.
table Weighing | text: Str   | number: Int | is_kg: Bool {
  bare         | "450"       | 450         | false
  pounds       | "620 lbs"   | 620         | false
  hash         | "480#"      | 480         | false
  kilos        | "300 kg"    | 300         | true
  capitals     | "1,010.5KG" | 1010        | true
  guess        | "500?"      | 0           | false
  word         | "heavy"     | 0           | false
  blank        | ""          | 0           | false
}

test "a limit judges every number but those in kg that share a column with others" (
  rows: List<(Weighing, Weighing)>,
) {
  if rows.is_empty() { return }
  lines = rows.map(((birth, weight)) => "x\t{birth.text}\t{weight.text}")
  animals = herd_list.read("Tag\tBirth\tWeight\n{lines.join("\n")}").animals
  has_others = rows.any(((_, weight)) => weight.number > 0 and not weight.is_kg)
  for at, (_, weight) in rows {
    is_missing = weight.number == 0 or (weight.is_kg and has_others)
    expect Rule.of("Weight", :under(500)).judge(animals[at])
      == if is_missing { :cannot_tell } else { verdict(weight.number < 500) }

    // Only a limit needs the unit.
    if weight.is_kg {
      expect Rule.of("Weight", :marked).judge(animals[at]) == :yes
      expect Rule.word("Weight", weight.text).judge(animals[at]) == :yes
    }
  }
}
