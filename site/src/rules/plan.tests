// The page wrote this before an outline was a type of its own.
const saved = `{"title":"Fall sort","herd_list":"Tag\n1","branches":[`
  + `{"id":1,"name":"A","rule":{"conditions":[]},"next":{"sorts":[`
  + `{"id":2,"name":"B","rule":{"conditions":[{"column":"tag","check":{"one_of":["1"]}}]},`
  + `"next":{"pen":0}}]}}],"pens":[[0,{"name":"Leftover pen"}]],`
  + `"pairing":{"kept":{"conditions":[]}},"seconds_a_pass":15}`

test "a saved plan is read, and saved again just as it was" {
  expect saved_text(json.decode<Plan>(saved)) == saved
}

test "a saved plan in which two branches share an id is renumbered" {
  expect saved_text(json.decode<Plan>(saved.replace(`"id":2`, `"id":1`))) == saved
}

test "a rule that was saved as \"is blank\" now reads \"isn't marked\"" {
  plan = json.decode<Plan>(saved.replace(`{"one_of":["1"]}`, `"unmarked"`))
  expect plan.outline.branches[0].below()[0].rule.describe() == "tag isn't marked"
}

test "conditions on pairs are saved beside the others, and read back" {
  text = saved.replace(
    `["1"]}}`,
    `["1"]}},{"column":"","check":"not_in_pair"},{"column":"cull","check":"marked","whose":"cow"}`,
  )
  plan = json.decode<Plan>(text)
  expect plan.outline.branches[0].below()[0].rule.describe()
    == "tag is 1, isn't in a pair, cow's cull is marked"
  expect saved_text(plan) == text
}

test "conditions that were saved before there were any on pairs still ask of the animal itself" {
  more = `,{"column":"age","check":{"none_of":["a"]}},{"column":"age","check":{"under":5}},`
    + `{"column":"age","check":{"at_least":2}},{"column":"age","check":"marked"}`
  text = saved.replace(`["1"]}}`, `["1"]}}` + more)
  plan = json.decode<Plan>(text)
  expect plan.outline.branches[0].below()[0].rule.describe()
    == "tag is 1, age isn't a, age under 5, age 2 or more, age is marked"
  expect saved_text(plan) == text
}

test "a condition on being in a pair is written with an empty column" {
  expect json.encode(Rule.in_pair()) == `{"conditions":[{"column":"","check":"in_pair"}]}`
  expect json.encode(Rule.not_in_pair()) == `{"conditions":[{"column":"","check":"not_in_pair"}]}`
}
