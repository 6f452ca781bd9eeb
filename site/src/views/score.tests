import test_tabs { open_tab }
import ../steps { all, choose, figure, fullness }

with test_tabs

test "the shorter order that's offered fills the same pens, in the passes that it said" {
  tab = open_tab("/")
  pens = fullness(tab)
  offered = all(tab, ".rival b")
  tab.click("Show me")
  expect figure(tab) == offered and fullness(tab) == pens

  // That's 206 + 104 + 26 + 15 + 8 to pen the cows, and 102 + 94 + 42 + 25 + 5 for the others.
  expect offered == "627"
  expect all(tab, ".rival") == "No single move fills these same pens in fewer passes."
  tab.click("Undo")
  expect all(tab, ".rival b") == offered
}
