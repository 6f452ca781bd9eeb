// Sorting by pairs, from writing the conditions to reading the crew sheet.
import test_tabs { BrowserTab, css, open_tab }
import ./rules/edits { write_branch }
import ./rules/fixtures { pairs_list, tangled_list }
import ./rules/moves { Place }
import ./rules/plan { Plan }
import ./rules/rule { Rule }
import ./steps {
  all, choose, correct, figure, fullness, keep_only_calves, names, news, notes, open_pen,
  open_with_herd, open_with_plan, paste_herd, pick_word, warnings, wean_every_calf,
}

with test_tabs

table Sort | title: Str {
  steers   | "Steer pairs"
  heifers  | "Heifer pairs"
  pairs    | "Pairs"
  singles  | "Singles"
}

// Each sort has a pen of its own.
fn plan_of_sorts(list: Str, sorts: [Sort]) -> Plan {
  var plan = Plan.blank(list)
  for sort in sorts {
    rule = match sort {
      :steers => Rule.word("Sex", "steer", whose: :calf)
      :heifers => Rule.word("Sex", "heifer", whose: :calf)
      :pairs => Rule.in_pair()
      :singles => Rule.not_in_pair()
    }

    _ = write_branch(edit plan, :added(Place {}), sort.title, rule, :to_new_pen)
  }

  plan
}

// Reads the pens' lists from the printed sheet, with a bar before each pen but the first.
fn printed_pens(tab: BrowserTab) -> Text {
  tab.set_printing(true)
  lists = List.filled_by(
    tab.count(css(".pen-tags")),
    at => all(tab, ".pen-tags:nth-of-type({at + 1}) li"),
  )
  tab.set_printing(false)
  lists.filter(it => it != "").join(" | ")
}

fn ask(tab: BrowserTab, number: Int, whose: Str, column: Str, kind: Str, word: Str) {
  tab.type("Whose {number}", whose)
  tab.type("Column {number}", column)
  tab.type("Test {number}", kind)
  pick_word(tab, number, word)
  tab.click("Name")
}

test "steer pairs, heifer pairs and singles go to their own pens, and twins with the first that fits" {
  tab = open_with_plan(plan_of_sorts(pairs_list, [:steers, :heifers, :singles]))
  expect figure(tab) == "13" and fullness(tab) == "5 head; 2 head; 2 head; 0 head"
  expect warnings(tab) == ["4 pairs stay together, and none is split."]
  expect all(tab, "[role=tree] .note")
    == "calf's sex is steer; calf's sex is heifer; isn't in a pair"
  expect printed_pens(tab) == "1 with 601; 3 with 603 and 604 | 2 with 602 | 4; B1"

  choose(tab, "Heifer pairs", "Move up")
  expect news(tab) == "Moved Heifer pairs: as many passes, and 3 animals change pens."
  tab.reload()
  expect figure(tab) == "13"
  expect printed_pens(tab) == "1 with 601 | 2 with 602; 3 with 603 and 604 | 4; B1"
}

test "a twin's missing sex holds back the whole pair, but only where it's needed" {
  tab = open_with_plan(plan_of_sorts(pairs_list, [:steers, :heifers, :singles]))
  before = printed_pens(tab)
  correct(tab, "604", "Sex", "?")
  tab.click("Outline")
  expect printed_pens(tab) == before

  choose(tab, "Heifer pairs", "Move up")
  expect figure(tab) == "21"
  expect warnings(tab) == [
    "4 pairs stay together, and none is split.",
    "3 left over from the herd, missing calf's sex: 3, 603, 604.",
  ]
  expect printed_pens(tab) == "1 with 601 | 2 with 602 | 4; B1 | 3 with 603 and 604"
}

test "a dry cow and a bull fit nothing that's asked of a pair's cow" {
  tab = open_with_herd(pairs_list)
  for kind in ["is", "isn't"] {
    tab.click("Add a branch")
    ask(tab, 1, "Cow's", "Preg", kind, "open")
    tab.click("Save")
  }

  expect names(tab) == ["Cow's preg open", "Cow's preg not open", "Left over"]
  expect all(tab, "[role=tree] .note")
    == "cow's preg is open; cow's preg isn't open; no branch fits"
  expect figure(tab) == "16"
  expect printed_pens(tab) == "2 with 602 | 1 with 601; 3 with 603 and 604 | 4; B1"
}

test "an ordinary condition beside one on the calf still judges the animal alone" {
  tab = open_with_herd(pairs_list)
  tab.click("Add a branch")
  ask(tab, 1, "Its own", "Class", "is", "cow")
  tab.click("Add a condition")
  ask(tab, 2, "Calf's", "Sex", "is", "steer")
  tab.click("Save")
  tab.click("Add a branch")
  tab.click("Remove condition 1")
  tab.click("Save")

  expect figure(tab) == "9" and printed_pens(tab) == "1; 3 | 2 with 602; 4; 601; 603; 604; B1"
  expect warnings(tab) == [
    "3 pairs are split, calf with The rest and mother with Cow: 601 from 1, 603 from 3, 604 from 3.",
  ]
}

test "changing Settings sorts the pairs afresh, and its own rule can't ask about them" {
  tab = open_with_plan(plan_of_sorts(pairs_list, [:heifers, :steers, :singles]))
  tab.click("Settings")
  tab.click("Add a condition")
  expect tab.count(css(".clause select")) == 2 and not all(tab, ".clause").contains("pair")
  tab.type("Column 1", "Weight")
  tab.type("Test 1", "is under")
  tab.type("Number 1", "400")
  tab.click("Save")
  expect figure(tab) == "16" and printed_pens(tab) == "2 with 602 | 3 with 603 | 1; 4; 601; 604; B1"

  paste_herd(tab, pairs_list.replace("520", ""))
  expect figure(tab) == "21"
    and printed_pens(tab) == "2 with 602 | 3 with 603 | 4; 604; B1 | 1; 601"
  expect warnings(tab).last()
    == "2 left over from the herd, pair unclear: 1, 601. Check the Dam column and Settings."
  expect all(tab, "[role=tree] .left-over .note") == "pair unclear"

  wean_every_calf(tab)
  expect figure(tab) == "0" and fullness(tab) == "0 head; 0 head; 9 head; 0 head"
}

test "animals whose pairs are unclear are neither pairs nor singles" {
  tab = open_with_plan(plan_of_sorts(tangled_list, [:pairs, :singles]))
  expect figure(tab) == "10"
    and printed_pens(tab) == "8 with 8's calf | 1; 2; 5; 5; 601; 605; 606; 607"
  expect warnings(tab).any(it => it.starts_with("8 left over from the herd, pair unclear:"))

  keep_only_calves(tab)
  expect figure(tab) == "16"
  expect printed_pens(tab) == "2 with 601; 8 with 8's calf | 1 | 5; 5; 605; 606; 607"

  paste_herd(tab, "Tag,Class\n1,cow\nB1,bull")
  expect warnings(tab).last()
    == "2 left over from the herd, pair unclear: 1, B1. Check the Dam column and Settings."
}

test "sorting off the sample's pairs first mends it, and Show me keeps every animal's pen" {
  set_time_limit(3m)
  tab = open_tab("/")
  choose(tab, "Bulls", "Add a branch above")
  tab.type("Name", "Pairs")
  tab.type("Whose 1", "Is in a pair")
  tab.type("Then", "Turn them into Creek trap")
  tab.click("Save")
  expect figure(tab) == "1,025" and fullness(tab).starts_with("4 of 6; 16 of 16; 16 of 20")
  expect warnings(tab) == [
    "8 pairs stay together, and none is split.",
    "2 left over from Cows, missing preg: 1821, 2113.",
    "1 left over from Calves, missing sex: 647.",
  ]

  open_pen(tab, "Creek trap")
  expect tab.count(css(".members span")) == 8 and all(tab, ".members").ends_with(", 2439 with 693")
  tab.click("Cancel")

  before = printed_pens(tab)
  tab.click("Show me")
  expect figure(tab).to_int() is some(passes) and passes < 1025
  expect printed_pens(tab) == before
}

test "a condition on being in a pair opens as it was saved, and can become one on a detail" {
  tab = open_with_plan(plan_of_sorts(pairs_list, [:singles]))
  choose(tab, "Singles", "Edit")
  expect tab.value("Whose 1") == "not_in_pair" and not tab.is_visible("Column 1")
  tab.type("Whose 1", "Calf's")
  expect tab.value("Column 1") == "class"
  tab.type("Column 1", "Weight")
  tab.type("Number 1", "450")
  expect all(tab, ".preview").starts_with("It takes 5 of the 9 head")
  tab.click("Save")
  expect notes(tab)[0] == "calf's weight 450 or more"
}
