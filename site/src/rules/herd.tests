import ./herd_list

expect Detail.of("  ") == :blank
expect Detail.of("N/A") == :unsure
expect Detail.of(" Steer") == :word("steer", none)

test "numbers are read as people write weights" {
  expect whole_number("540") == 540
  expect whole_number("1,250 lbs") == 1250
  expect whole_number("549.9#") == 549
}

test "what might be misread isn't a number" {
  expect whole_number(
    each("8 mo", "5,5", "1.2.3", "lb", "nan", "1e3", "2026-03-04", "99999999999999999999")
  ) is none
}

test "a column's words are counted whatever their case" {
  herd = herd_list.read("Tag,Sex\n1,Steer\n2,heifer\n3,STEER\n4,?\n5,")
  expect herd.words_in("sex") == [Word { text: "Steer", head: 2 }, Word { text: "heifer", head: 1 }]
  expect herd.words_in("Color").is_empty()
}

test "only a column of mostly numbers has a median" {
  herd = herd_list.read("Tag,Weight,Note\n1,700,thin\n2,400,lame\n3,500,9\n4,big,")
  expect herd.median_of("Weight") == 500
  expect herd.median_of("Note") is none
}

table Stroke | text: Str {
  question   | "?"
  hyphen     | "-"
  en_dash    | "–"
  em_dash    | "—"
  underline  | "_"
  dot        | "."
  ellipsis   | "…"
  space      | " "
}

test "no run of dashes, dots and question marks is an answer" (strokes: List<Stroke>) {
  expect Detail.of(strokes.map(it => it.text).join("")) is :blank | :unsure
}

test "nothing that's written with a question mark is an answer" (before: Text, after: Text) {
  expect Detail.of("{before}?{after}") == :unsure
}

test "a spreadsheet's error, or a way of writing that it isn't known, is no answer" {
  cell = each("#N/A", "#REF!", "#VALUE!", "#DIV/0!", "#NAME?", "#ERROR!", "NA", "n.a.", "Unk.")
  expect Detail.of(cell) == :unsure
}

test "a tick, a brand or a tag is an answer, whatever marks it has" {
  expect Detail.of(each("*", "✓", "+", "!", "-K", "14-2", "#14", "540#", "N")) is :word(_, _)
}

test "kilograms among pounds neither move the median nor take it away" {
  expect herd_list.read("Tag,Weight\n1,450\n2,620\n3,200 kg\n4,300 kg").median_of("Weight") == 620
}
