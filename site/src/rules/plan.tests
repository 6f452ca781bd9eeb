// The page wrote this before an outline was a type of its own.
const saved = `{"title":"Fall sort","herd_list":"Tag\n1","branches":[`
  + `{"id":1,"name":"A","rule":{"conditions":[]},"next":{"sorts":[`
  + `{"id":2,"name":"B","rule":{"conditions":[{"column":"tag","check":{"one_of":["1"]}}]},`
  + `"next":{"pen":0}}]}}],"pens":[[0,{"name":"Leftover pen"}]],`
  + `"pairing":{"kept":{"conditions":[]}},"seconds_a_pass":15}`

test "a saved plan is read, and saved again just as it was" {
  expect saved_text(json.decode<Plan>(saved)) == saved
}

test "a saved plan in which two branches share an id is renumbered" {
  expect saved_text(json.decode<Plan>(saved.replace(`"id":2`, `"id":1`))) == saved
}

test "a rule that was saved as \"is blank\" now reads \"isn't marked\"" {
  plan = json.decode<Plan>(saved.replace(`{"one_of":["1"]}`, `"unmarked"`))
  expect plan.outline.branches[0].below()[0].rule.describe() == "tag isn't marked"
}
