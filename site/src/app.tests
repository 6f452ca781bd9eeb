import test_tabs { css, open_blank_tab, open_tab, wait }
import ./steps {
  all, choose, figure, hold_above, names, news, open_with_herd, row, warnings, wean_every_calf,
}

with test_tabs

test "the example in README.md runs as it's shown" {
  set_time_limit(3m)
  tab = open_with_herd("""
    Tag,Class,Preg,Dam
    1,cow,bred,
    2,cow,bred,
    3,cow,open,
    4,cow,,
    601,calf,,1
    602,calf,,2
    B1,bull,,
    """)
  tab.click("Split by Class")
  expect warnings(tab)[0].starts_with("2 pairs are split")
  wean_every_calf(tab)
  choose(tab, "Cow", "Split by Preg")
  expect warnings(tab)
    == ["No pairs are meant to stay together.", "1 left over from Cow, missing preg: 4."]
  expect figure(tab) == "16" and all(tab, "[role=tree] .passes") == "7; 4; 2; –; 3; –"

  tab.click("Crew sheet")
  expect all(tab, "main .pen-tags :is(h3, li)")
    == "Calf pen 2 head; 601; 602; Bull pen 1 head; B1; Bred pen 2 head; 1; 2; "
      + "Open pen 1 head; 3; Leftover pen 1 head; 4"

  tab.click("Outline")
  choose(tab, "Calf", "Move up")
  expect figure(tab) == "18" and news(tab).ends_with("every animal keeps its pen.")
  tab.click("Show me")
  expect figure(tab) == "16"
}

test "head counts and passes flow down the sample outline" {
  tab = open_tab("/")
  expect tab.texts(css(".whole .head")) == ["206"]
  expect tab.texts(css("[role=tree] .head")).join(" ") == "4 104 11 7 6 78 2 98 8 37 20 17 52 1"
  expect tab.texts(css("[role=tree] .passes")).join(" ")
    == "206 202 104 93 86 80 – – 98 90 37 – 53 –"
  expect tab.texts(css(".whole .passes")) == ["1,049"]
  expect all(tab, "[role=tree] .step:not(:empty)") == "1; 2; 3; 4; 5; 6; 7; 8; 9; 10"
  expect all(tab, "[role=tree] .pen").replace("→ ", "")
    == "Bull pen; Loadout; Loadout; Creek trap; Hay meadow; Leftover pen; "
      + "Creek trap; Barn lot; South lot; North lot; Leftover pen"
}

test "a dragged branch carries everything under it, and the figure follows" {
  tab = open_tab("/")
  expect all(tab, ".cost") == "5.1 a head, or about 4 h 23 min at the gate"
  hold_above(tab, "Calves", "Bulls")
  tab.pointer_up()
  expect names(tab)[..8].join(", ")
    == "Calves, Late calves, Heifers, Replacements, Sale heifers, Steers, Left over, Bulls"

  // The second sort is now of 108 head, and not 202.
  expect figure(tab) == "955"
  expect news(tab) == "Moved Calves: 94 passes fewer, and every animal keeps its pen."
}

test "a branch that's dragged into another bunch lands where it's dropped" {
  tab = open_tab("/")
  tab.resize(1280, 1400)
  hold_above(tab, "Heifers", "Old cows")
  tab.pointer_up()
  expect names(tab)[1..7].join(", ")
    == "Cows, Open cows, Heifers, Replacements, Sale heifers, Old cows"
  expect all(tab, "[aria-level='3'] .name") == "Replacements; Sale heifers"

  // No cow is a heifer, and the 37 heifer calves join the one that was left over.
  expect tab.texts(css("[role=tree] .head")).join(" ") == "4 104 11 0 0 0 7 6 78 2 98 8 52 38"
}

test "a drag that's canceled, into itself or of a leftover line changes nothing" {
  tab = open_tab("/")
  before = names(tab)
  hold_above(tab, "Calves", "Bulls")
  tab.press("escape")
  tab.pointer_up()
  hold_above(tab, "Calves", "Replacements")
  tab.pointer_up()
  tab.click(row("Bred cows"))
  tab.press("down")
  tab.press("alt+shift+up")
  expect names(tab) == before and tab.is_disabled("Undo")
}

test "the keys move a branch several times running, and out and in again" {
  tab = open_tab("/")
  tab.click(row("Bulls"))
  tab.press("alt+shift+down")
  tab.press("alt+shift+down")
  expect names(tab).last() == "Bulls" and figure(tab) == "949"
  tab.press("alt+shift+right")
  expect news(tab) == "Moved Bulls: as many passes, and 4 animals change pens."
  tab.press("alt+shift+left")
  expect names(tab).last() == "Bulls"
}

test "the menu moves a branch, and offers no move that goes nowhere" {
  tab = open_tab("/")
  choose(tab, "Heifers", "Move down")
  expect figure(tab) == "1,034"
  tab.click("More for Heifers")
  expect tab.is_disabled("Move down") and tab.is_disabled("Move into the branch above")
  tab.click("Move up")
  tab.press("alt+shift+up")
  expect names(tab)[8] == "Heifers"
}

test "a move can be undone and redone, and outlasts a reload" {
  tab = open_tab("/")
  choose(tab, "Bulls", "Move down")
  tab.press("ctrl+z")
  expect news(tab) == "Undone: 100 passes more, and every animal keeps its pen."
  tab.click("Redo")
  tab.reload()
  expect figure(tab) == "949"
}

test "two tabs share one plan, and neither can undo the other's work" {
  (first, second) = (open_tab("/"), open_tab("/"))
  choose(first, "Bulls", "Move down")
  choose(second, "Heifers", "Move down")
  expect figure(first) == "934" and figure(second) == "934"
  expect first.is_disabled("Undo")
}

test "a line's bar shows the bunch at the gate, and the part that's sorted off" {
  tab = open_tab("/")
  heifers = "[role=treeitem][aria-level='2'][aria-expanded]"

  // The 4 bulls, 104 cows and 8 late calves are done, which leaves 90 standing.
  expect tab.attribute(css("{heifers} .bar"), "viewBox") == "0 0 206 10"
  expect tab.attribute(css("{heifers} .bar path"), "d") == "M116 5h90m0 -3v6"
  expect tab.attribute(css("{heifers} .bar rect"), "x") == "116"
  expect tab.attribute(css("{heifers} .bar rect"), "width") == "37"
}

test "on a phone every sheet fits, and a finger can drag a branch" {
  tab = open_blank_tab()
  tab.add_touch_screen()
  tab.resize(360, 900)
  tab.visit("/")
  tab.finger_down(row("Cows"), 5.0, 5.0)
  wait(1s)
  tab.finger_move(row("Bulls"), 5.0, 1.0)
  tab.finger_up()
  expect figure(tab) == "949"
  for label in ["Herd", "Crew sheet", "Outline"] {
    tab.tap(label)
    expect not tab.overflows_horizontally(css("html"))
  }
}

test "whatever is clicked, the page goes on" {
  set_time_limit(3m)
  open_tab("/").run_random_steps(80)
}
