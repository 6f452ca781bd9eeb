test "an unnamed branch's name says whose detail it asks" {
  checks: List<rule.Check> = [
    :one_of(["red", "roan"]),
    :none_of(["red"]),
    :under(5),
    :at_least(5),
    :marked,
    :unmarked,
  ]
  expect checks.map(check => name_for(Rule.of("Lot", check, whose: :calf))) == [
    "Calf's lot red or roan",
    "Calf's lot not red",
    "Calf's lot under 5",
    "Calf's lot 5 and up",
    "Calf's lot marked",
    "Calf's lot not marked",
  ]
  expect name_for(Rule.word("Preg", "open", whose: :cow)) == "Cow's preg open"
}
