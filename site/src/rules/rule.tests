import ./fixtures { paired_herd, pairs_list }
import ./herd_list

const list = "Tag,Sex,Weight,Cull\n1,Steer,499.9,x\n2,heifer,500,\n3,,heavy,?"

fn verdicts(rule: Rule) -> List<Verdict> { herd_list.read(list).animals.map(it => rule.judge(it)) }

test "each check says yes, says no, or can't tell" {
  expect verdicts(Rule.word("Sex", "STEER")) == [:yes, :no, :cannot_tell]
  expect verdicts(Rule.of("Sex", :none_of(["steer"]))) == [:no, :yes, :cannot_tell]
  expect verdicts(Rule.of("Weight", :under(500))) == [:yes, :no, :cannot_tell]
  expect verdicts(Rule.of("Weight", :at_least(500))) == [:no, :yes, :cannot_tell]
  expect verdicts(Rule.of("Cull", :marked)) == [:yes, :no, :cannot_tell]
  expect verdicts(Rule.of("Cull", :unmarked)) == [:no, :yes, :cannot_tell]
  expect verdicts(Rule {}) == [:yes, :yes, :yes]
}

test "a column that isn't in the list isn't taken for a blank one" {
  rule = Rule.of("Horns", :unmarked)
  expect verdicts(rule) == [:cannot_tell, :cannot_tell, :cannot_tell]
  expect rule.absent_columns(herd_list.read(list)) == ["horns"]
}

test "a rule names each missing column once" {
  rule = Rule {
    conditions: [
      Condition { column: "weight", check: :at_least(400) },
      Condition { column: "weight", check: :under(500) },
      Condition { column: "sex", check: :one_of(["steer", "bull"]) },
    ],
  }

  expect rule.missing_from(herd_list.read(list).animals[2])
    == [:detail(none, "weight"), :detail(none, "sex")]
  expect rule.describe() == "weight 400 or more, weight under 500, sex is steer or bull"
}

// `number` is 0 for a cell that has none.
table Weighing | text: Str   | number: Int | is_kg: Bool {
  bare         | "450"       | 450         | false
  pounds       | "620 lbs"   | 620         | false
  hash         | "480#"      | 480         | false
  kilos        | "300 kg"    | 300         | true
  capitals     | "1,010.5KG" | 1010        | true
  guess        | "500?"      | 0           | false
  word         | "heavy"     | 0           | false
  blank        | ""          | 0           | false
}

test "a limit judges every number but those in kg that share a column with others" (
  rows: List<(Weighing, Weighing)>,
) {
  if rows.is_empty() { return }
  lines = rows.map(((birth, weight)) => "x\t{birth.text}\t{weight.text}")
  animals = herd_list.read("Tag\tBirth\tWeight\n{lines.join("\n")}").animals
  has_others = rows.any(((_, weight)) => weight.number > 0 and not weight.is_kg)
  for at, (_, weight) in rows {
    is_missing = weight.number == 0 or (weight.is_kg and has_others)
    expect Rule.of("Weight", :under(500)).judge(animals[at])
      == if is_missing { :cannot_tell } else { verdict(weight.number < 500) }

    // Only a limit needs the unit.
    if weight.is_kg {
      expect Rule.of("Weight", :marked).judge(animals[at]) == :yes
      expect Rule.word("Weight", weight.text).judge(animals[at]) == :yes
    }
  }
}

// Gives a letter for each animal. In `pairs_list` those are four cows, four calves and a bull.
fn answers(rule: Rule, rows: Str = pairs_list) -> Text {
  letters = paired_herd(rows).animals.map(it => match rule.judge(it) {
    :yes => "y"
    :no => "n"
    :cannot_tell => "?"
  })

  letters.join("")
}

test "a whole pair gets one answer, and an animal in none fits nothing about a cow or a calf" {
  expect answers(Rule.in_pair()) == "yyynyyyyn"
  expect answers(Rule.not_in_pair()) == "nnnynnnny"
  expect answers(Rule.word("Preg", "open", whose: :cow)) == "nynnnynnn"
  expect answers(Rule.of("Preg", :none_of(["open"]), whose: :cow)) == "ynynynyyn"
  expect answers(Rule.of("Preg", :unmarked, whose: :calf)) == "yyynyyyyn"
  expect answers(Rule.of("Horns", :unmarked, whose: :cow)) == "???n????n"
}

test "one twin that fits is enough, for each condition by itself" {
  var rule = Rule.word("Sex", "steer", whose: :calf)
  expect answers(rule) == "ynynynyyn"
  expect answers(Rule.of("Sex", :none_of(["steer"]), whose: :calf)) == "nyynnyyyn"

  // Steer 603 is light, but his twin isn't.
  rule.add(Rule.of("Weight", :at_least(450), whose: :calf))
  expect answers(rule) == "ynynynyyn"
}

test "a twin's missing detail matters only if the other doesn't fit" {
  rows = pairs_list.replace("604,calf,heifer", "604,calf,{each("?", "")}")
  expect answers(Rule.word("Sex", "steer", whose: :calf), rows) == "ynynynyyn"
  expect answers(Rule.word("Sex", "heifer", whose: :calf), rows) == "ny?nny??n"
}

test "a calf's kilograms among pounds hold back its cow too" {
  expect answers(Rule.of("Weight", :under(400), whose: :calf), pairs_list.replace("520", "236 kg"))
    == "?yyn?yyyn"
}
