import test_tabs { BrowserTab, open_tab }
import ../rules/fixtures { ending, fork }
import ../rules/outline { Outline }
import ../rules/plan { Plan }
import ../steps {
  all, figure, fullness, hold_above, news, notes, open_with_plan, pen_names, search_herd, warnings,
}

with test_tabs

test "the shorter order that's offered fills the same pens, in the passes that it said" {
  tab = open_tab("/")
  pens = fullness(tab)
  offered = all(tab, ".rival b")
  tab.click("Show me")
  expect figure(tab) == offered and fullness(tab) == pens

  // That's 206 + 104 + 26 + 15 + 8 to pen the cows, and 102 + 94 + 42 + 22 + 5 for the others.
  expect offered == "624"
  expect all(tab, ".rival") == "No single move fills these same pens in fewer passes."
  tab.click("Undo")
  expect all(tab, ".rival b") == offered
}

fn correct_647_to_a_light_male(tab: BrowserTab, class: Str) {
  search_herd(tab, "647")
  tab.click("647")
  tab.type("Class", class)
  tab.type("Sex", "bull")
  tab.type("Weight", "500")
  tab.click("Save")
  tab.click("Outline")
}

test "a calf that's corrected to a bull after Show me doesn't go with the sale heifers" {
  set_time_limit(3m)
  tab = open_tab("/")
  tab.click("Show me")
  correct_647_to_a_light_male(tab, "bull")
  expect fullness(tab).starts_with("5 of 6;")
  expect fullness(tab).ends_with("17 of 35; 52 of 55; 2 head")

  correct_647_to_a_light_male(tab, "calf")
  expect fullness(tab).ends_with("17 of 35; 52 of 55; 3 head")
  expect warnings(tab).any(it => it.ends_with("no branch fits: 647."))
}

test "a lifted branch shows what it took along, and one undo puts it all back" {
  tab = open_tab("/")
  (lines, pens) = (all(tab, "[role=tree] .line"), pen_names(tab))
  tab.click("Show me")
  expect notes(tab)[6..11] == [
    "splits 2 pairs · late is marked, class is calf",
    "sex is steer, class is calf",
    "weight 530 or more, sex is heifer, class is calf",
    "sex is heifer, class is calf",
    "weight under 530",
  ]
  expect pen_names(tab) == pens
  tab.click("Undo")
  expect all(tab, "[role=tree] .line") == lines and tab.is_disabled("Undo")
}

test "an order isn't called unbeaten if a move by hand, which changes no rule, would beat it" {
  // Late cows and late calves share a pen, so the cows' branch could take them all at once.
  cows = fork(1, "Class", "cow", [ending(2, "Lot", "late", 1), ending(3, "Lot", "dry", 2)])
  calves = fork(4, "Class", "calf", [ending(5, "Size", "small", 1), ending(6, "Size", "big", 3)])
  list = "Tag,Class,Lot,Size\n1,cow,dry,big\n2,calf,early,big\n"
    + "x,cow,late,big\nx,calf,late,small\n".repeat(3)
  outline = Outline.checked([cows, calves]) else panic("an id is repeated")
  tab = open_with_plan(Plan { ..Plan.blank(list), outline })
  expect all(tab, ".rival").ends_with("unless it changes what a branch means.")
  hold_above(tab, "late", "cow")
  tab.pointer_up()
  expect news(tab) == "Moved late: 6 passes fewer, and every animal keeps its pen."
  expect notes(tab)[0] == "lot is late"
}
