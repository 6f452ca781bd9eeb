// Sorting by pairs, from writing the conditions to reading the crew sheet, and then typing words.
import test_tabs { BrowserTab, css, open_tab, role }
import ../rules/draft { unfinished_rule }
import ../rules/edits { write_branch }
import ../rules/fixtures { pairs_list, tangled_list }
import ../rules/moves { Place }
import ../rules/plan { Plan }
import ../rules/rule { Rule }
import ../steps {
  all, choose, complaint, correct, endings, figure, fullness, keep_only_calves, names, news, notes,
  open_pen, open_with_herd, open_with_plan, paste_herd, pick_word, row, store_plan, warnings,
  wean_every_calf,
}

with test_tabs

table Sort | title: Str {
  steers   | "Steer pairs"
  heifers  | "Heifer pairs"
  pairs    | "Pairs"
  singles  | "Singles"
}

// Each sort has a pen of its own.
fn plan_of_sorts(list: Str, sorts: [Sort]) -> Plan {
  var plan = Plan.blank(list)
  for sort in sorts {
    rule = match sort {
      :steers => Rule.word("Sex", "steer", whose: :calf)
      :heifers => Rule.word("Sex", "heifer", whose: :calf)
      :pairs => Rule.in_pair()
      :singles => Rule.not_in_pair()
    }

    _ = write_branch(edit plan, :added(Place {}), sort.title, rule, :to_new_pen)
  }

  plan
}

// Reads the pens' lists from the printed sheet, with a bar before each pen but the first.
fn printed_pens(tab: BrowserTab) -> Text {
  tab.set_printing(true)
  lists = List.filled_by(
    tab.count(css(".pen-tags")),
    at => all(tab, ".pen-tags:nth-of-type({at + 1}) li"),
  )
  tab.set_printing(false)
  lists.filter(it => it != "").join(" | ")
}

fn ask(tab: BrowserTab, number: Int, whose: Str, column: Str, kind: Str, word: Str) {
  tab.type("Whose {number}", whose)
  tab.type("Column {number}", column)
  tab.type("Test {number}", kind)
  pick_word(tab, number, word)
  tab.click("Name")
}

test "steer pairs, heifer pairs and singles go to their own pens, and twins with the first that fits" {
  tab = open_with_plan(plan_of_sorts(pairs_list, [:steers, :heifers, :singles]))
  expect figure(tab) == "13" and fullness(tab) == "5 head; 2 head; 2 head; 0 head"
  expect warnings(tab) == ["4 pairs stay together, and none is split."]
  expect all(tab, "[role=tree] .note")
    == "calf's sex is steer; calf's sex is heifer; isn't in a pair"
  expect printed_pens(tab) == "1 with 601; 3 with 603 and 604 | 2 with 602 | 4; B1"

  choose(tab, "Heifer pairs", "Move up")
  expect news(tab) == "Moved Heifer pairs: as many passes, and 3 animals change pens."
  tab.reload()
  expect figure(tab) == "13"
  expect printed_pens(tab) == "1 with 601 | 2 with 602; 3 with 603 and 604 | 4; B1"
}

test "a twin's missing sex holds back the whole pair, but only where it's needed" {
  tab = open_with_plan(plan_of_sorts(pairs_list, [:steers, :heifers, :singles]))
  before = printed_pens(tab)
  correct(tab, "604", "Sex", "?")
  tab.click("Outline")
  expect printed_pens(tab) == before

  choose(tab, "Heifer pairs", "Move up")
  expect figure(tab) == "21"
  expect warnings(tab) == [
    "4 pairs stay together, and none is split.",
    "3 left over from the herd, missing calf's sex: 3, 603, 604.",
  ]
  expect printed_pens(tab) == "1 with 601 | 2 with 602 | 4; B1 | 3 with 603 and 604"
}

test "a dry cow and a bull fit nothing that's asked of a pair's cow" {
  tab = open_with_herd(pairs_list)
  for kind in ["is", "isn't"] {
    tab.click("Add a branch")
    ask(tab, 1, "Cow's", "Preg", kind, "open")
    tab.click("Save")
  }

  expect names(tab) == ["Cow's preg open", "Cow's preg not open", "Left over"]
  expect all(tab, "[role=tree] .note")
    == "cow's preg is open; cow's preg isn't open; no branch fits"
  expect figure(tab) == "16"
  expect printed_pens(tab) == "2 with 602 | 1 with 601; 3 with 603 and 604 | 4; B1"
}

test "an ordinary condition beside one on the calf still judges the animal alone" {
  tab = open_with_herd(pairs_list)
  tab.click("Add a branch")
  ask(tab, 1, "Its own", "Class", "is", "cow")
  tab.click("Add a condition")
  ask(tab, 2, "Calf's", "Sex", "is", "steer")
  tab.click("Save")
  tab.click("Add a branch")
  tab.click("Remove condition 1")
  tab.click("Save")

  expect figure(tab) == "9" and printed_pens(tab) == "1; 3 | 2 with 602; 4; 601; 603; 604; B1"
  expect warnings(tab) == [
    "3 pairs are split, calf with The rest and mother with Cow: 601 from 1, 603 from 3, 604 from 3.",
  ]
}

test "changing Settings sorts the pairs afresh, and its own rule can't ask about them" {
  tab = open_with_plan(plan_of_sorts(pairs_list, [:heifers, :steers, :singles]))
  tab.click("Settings")
  tab.click("Add a condition")
  expect tab.count(css(".clause select")) == 2 and not all(tab, ".clause").contains("pair")
  tab.type("Column 1", "Weight")
  tab.type("Test 1", "is under")
  tab.type("Number 1", "400")
  tab.click("Save")
  expect figure(tab) == "16" and printed_pens(tab) == "2 with 602 | 3 with 603 | 1; 4; 601; 604; B1"

  paste_herd(tab, pairs_list.replace("520", ""))
  expect figure(tab) == "21"
    and printed_pens(tab) == "2 with 602 | 3 with 603 | 4; 604; B1 | 1; 601"
  expect warnings(tab).last()
    == "2 left over from the herd, pair unclear: 1, 601. Check the Dam column and Settings."
  expect all(tab, "[role=tree] .left-over .note") == "pair unclear"

  wean_every_calf(tab)
  expect figure(tab) == "0" and fullness(tab) == "0 head; 0 head; 9 head; 0 head"
}

test "animals whose pairs are unclear are neither pairs nor singles" {
  tab = open_with_plan(plan_of_sorts(tangled_list, [:pairs, :singles]))
  expect figure(tab) == "10"
    and printed_pens(tab) == "8 with 8's calf | 1; 2; 5; 5; 601; 605; 606; 607"
  expect warnings(tab).any(it => it.starts_with("8 left over from the herd, pair unclear:"))

  keep_only_calves(tab)
  expect figure(tab) == "16"
  expect printed_pens(tab) == "2 with 601; 8 with 8's calf | 1 | 5; 5; 605; 606; 607"

  paste_herd(tab, "Tag,Class\n1,cow\nB1,bull")
  expect warnings(tab).last()
    == "2 left over from the herd, pair unclear: 1, B1. Check the Dam column and Settings."
}

test "sorting off the sample's pairs first mends it, and Show me keeps every animal's pen" {
  set_time_limit(3m)
  tab = open_tab("/")
  choose(tab, "Bulls", "Add a branch above")
  tab.type("Name", "Pairs")
  tab.type("Whose 1", "Is in a pair")
  tab.type("Then", "Turn them into Creek trap")
  tab.click("Save")
  expect figure(tab) == "1,025" and fullness(tab).starts_with("4 of 6; 16 of 16; 16 of 20")
  expect warnings(tab) == [
    "8 pairs stay together, and none is split.",
    "2 left over from Cows, missing preg: 1821, 2113.",
    "1 left over from Calves, missing sex: 647.",
  ]

  open_pen(tab, "Creek trap")
  expect tab.count(css(".members span")) == 8 and all(tab, ".members").ends_with(", 2439 with 693")
  tab.click("Cancel")

  before = printed_pens(tab)
  tab.click("Show me")
  expect figure(tab).to_int() is some(passes) and passes < 1025
  expect printed_pens(tab) == before
}

test "a condition on being in a pair opens as it was saved, and can become one on a detail" {
  tab = open_with_plan(plan_of_sorts(pairs_list, [:singles]))
  choose(tab, "Singles", "Edit")
  expect tab.value("Whose 1") == "not_in_pair" and not tab.is_visible("Column 1")
  tab.type("Whose 1", "Calf's")
  expect tab.value("Column 1") == "class"
  tab.type("Column 1", "Weight")
  tab.type("Number 1", "450")
  expect all(tab, ".preview").starts_with("It takes 5 of the 9 head")
  tab.click("Save")
  expect notes(tab)[0] == "calf's weight 450 or more"
}

const overlapping_list = "Tag,Sex,Preg\n140,female,not bred\n14,female,bred\nB1,male,"

fn enter_word(tab: BrowserTab, number: Int, typed: Str) {
  tab.type("Words {number}", typed)
  tab.press("enter")
}

test "Enter takes the word that was typed, though an earlier one has it inside" {
  set_time_limit(3m)
  (column, typed, note, taken) = each(
    ("Sex", "Male", "sex is male", "B1"),
    ("Sex", "fem", "sex is female", "14, 140"),
    ("Tag", "14", "tag is 14", "14"),
    ("Preg", "bred", "preg is bred", "14"),
  )
  tab = open_with_herd(overlapping_list)
  tab.click("Add a branch")
  tab.type("Name", "Taken")
  tab.type("Column 1", column)
  enter_word(tab, 1, typed)
  tab.click("Save")
  expect notes(tab)[0] == note
  open_pen(tab, "Taken pen")
  expect all(tab, ".members") == "In it: {taken}"
}

test "Enter adds nothing for a word that the condition has already" {
  tab = open_with_herd(overlapping_list)
  tab.click("Add a branch")
  tab.type("Column 1", "Preg")
  pick_word(tab, 1, "bred")
  enter_word(tab, 1, "bred")
  tab.click("Save")
  expect notes(tab)[0] == "preg is bred"
}

fn chips(tab: BrowserTab) -> List<Text> {
  tab.texts(css(".chip")).map(it => Text(it.replace("×", "").trim()))
}

test "in either dialog, Enter leaves a condition with just the whole words that were typed" {
  set_time_limit(3m)
  (dialog, is_list_closed) = (each("Add a branch", "Settings"), each(false, true))

  // Each of these is inside an earlier one, a later one or both.
  words: List<Text> = ["not bred", "red", "bred", "bred late", "not bred yet"]
  tab = open_with_herd("Tag,Preg\n{words.map(it => "1,{it}").join("\n")}")
  tab.click(dialog)
  if dialog == "Settings" { tab.click("Add a condition") }

  var taken = Set<Text>()
  for word in [
    "bred", "bred", "not bred", "red", "red", "bred late", "not bred", "not bred yet", "red",
  ] {
    tab.type("Words 1", " {word.upper_ascii()}")
    if is_list_closed { tab.press("escape") }
    tab.press("enter")
    _ = taken.add(word)
    expect chips(tab) == taken.keys() and tab.value("Words 1") == "" and tab.is_focused("Words 1")
  }
}

test "the arrows and the mouse can still take another word than the one that was typed" {
  set_time_limit(3m)
  (has_it, is_by_mouse) = (each(false, true), each(false, true))
  tab = open_with_herd("Tag,Preg\n1,bred\n2,not bred")
  tab.click("Add a branch")
  if has_it { pick_word(tab, 1, "bred") }
  tab.type("Words 1", "bred")
  if is_by_mouse {
    tab.click(role(:option, "not bred"))
  } else {
    tab.press("down")
    tab.press("enter")
  }

  expect chips(tab).join(", ") == if has_it { "bred, not bred" } else { "not bred" }
}

test "a word that's typed but not picked stops Save, until it's picked or cleared" {
  set_time_limit(3m)
  is_picked = each(true, false)
  tab = open_with_herd("Tag,Preg\n1,bred\n2,late\n3,open")
  tab.click("Add a branch")
  tab.type("Name", "Sell")
  tab.type("Test 1", "isn't")
  enter_word(tab, 1, "bred")
  tab.type("Words 1", "late")
  tab.press("tab")
  tab.click("Save")
  expect complaint(tab) == unfinished_rule and tab.value("Words 1") == "late"
  expect not names(tab).has("Sell")

  if is_picked { pick_word(tab, 1, "late") } else { tab.type("Words 1", "") }
  tab.click("Name")
  tab.click("Save")
  expect endings(tab)
    == "1; Leftover pen; 2; {if is_picked { "Leftover" } else { "Sell" }} pen; 3; Sell pen"
}

// What she does next, with "late" typed but not picked in the second of three conditions.
table Then      | leaves_text: Bool {
  nothing       | true
  negate        | true
  add_one       | true
  remove_first  | true
  remove_last   | true
  remove_it     | false
  type_spaces   | false
  other_column  | false
  other_test    | false
  test_and_back | false
  hide_and_back | false
}

fn go_on(tab: BrowserTab, then: Then, dialog: Str) {
  match then {
    :nothing => {}
    :negate => tab.type("Test 2", "isn't")
    :add_one => {
      tab.click("Add a condition")
      tab.type("Test 4", "is marked")
    }
    :remove_first => tab.click("Remove condition 1")
    :remove_last => tab.click("Remove condition 3")
    :remove_it => tab.click("Remove condition 2")
    :type_spaces => tab.type("Words 2", "  ")
    :other_column => {
      tab.type("Column 2", "Tag")
      enter_word(tab, 2, "1")
    }
    :other_test => tab.type("Test 2", "is marked")
    :test_and_back => for kind in ["is marked", "is"] { tab.type("Test 2", kind) }
    :hide_and_back => if dialog == "Settings" {
      for _ in 0..2 { tab.click("Every calf is being weaned") }
    } else {
      for subject in ["Is in a pair", "Its own"] { tab.type("Whose 2", subject) }
    }
  }
}

test "in either dialog, Save refuses exactly while a field of words shows unpicked text" {
  set_time_limit(5m)
  dialog = each("Edit Bred", "Settings")
  rule = Rule { conditions: List.filled(3, Rule.word("Preg", "bred").conditions[0]) }
  var plan = Plan { ..Plan.blank("Tag,Preg\n1,bred\n2,late"), pairing: :kept(rule) }
  _ = write_branch(edit plan, :added(Place {}), "Bred", rule, :to_new_pen)
  tab = open_tab("/")
  for then in Then.all {
    store_plan(tab, plan)
    tab.click(row("Bred"))
    tab.click(dialog)
    tab.type("Words 2", "late")
    tab.press("escape")
    go_on(tab, then, dialog)
    tab.focus("Save")

    fields = [1, 2, 3].map(number => "Words {number}").filter(it => tab.is_visible(it))
    expect fields.count(it => tab.value(it) == "late") == Int(then.leaves_text)
    tab.click("Save")
    expect (then, complaint(tab)) == (then, if then.leaves_text { unfinished_rule } else { "" })
    if then.leaves_text { tab.click("Cancel") }
    expect tab.count(css("dialog")) == 0
  }
}
