import test_tabs { css, open_tab, role }
import ../rules/fixtures { pairs_list }
import ../steps { all, choose, open_pen, open_with_herd, wean_every_calf }

with test_tabs

test "the crew sheet gives the sorts in order, and every tag once" {
  tab = open_tab("/")
  tab.click("Crew sheet")
  expect all(tab, "main .totals") == "206 head · 10 sorts · 1,049 gate passes · about 4 h 23 min"
  orders = tab.texts(css("main .sentence"))
  expect orders[..2]
    == ["Run 206, and sort 4 Bulls from Cows and Calves", "Run 202, and sort 104 Cows from Calves"]
  expect orders[7] == "Calves: the 98 still standing"
  expect tab.attribute(css("main ol > li:nth-child(11) .order"), "style") == "padding-left: 8%;"
  expect all(tab, "main .into").starts_with("→ Bull pen; → Loadout; → Loadout; → Creek trap")
  expect all(tab, "main .held") == ". Hold back 1821, 2113.; . Hold back 647."

  // Six of the eight late pairs are together, in the Creek trap.
  entries = tab.texts(css("main .pen-tags li"))
  expect entries.size == 200 and entries[22..25] == ["691", "693", "1929 with 695"]
  tags = entries.flat_map(entry => entry.split_text(" with ").list().map(tag => Text(tag)))
  expect tags.size == 206 and Set.of(tags).size == 206
  expect tags[..4] == ["B7", "B9", "B12", "B14"] and tags[203..] == ["647", "1821", "2113"]
}

test "printing from the outline gives the up-to-date crew sheet, with its warnings" {
  tab = open_tab("/")
  choose(tab, "Bulls", "Move down")
  expect tab.is_visible("Print") and not tab.is_visible(css(".totals"))
  tab.set_printing(true)
  expect all(tab, ".totals").contains("949 gate passes")
  expect tab.is_visible("Loadout is overfull by 2 head.")
  expect not tab.is_visible("Print") and not tab.is_visible(css("[role=tree]"))
}

test "the crew can tell a cow from the calf that wears her number" {
  tab = open_with_herd("Tag,Class,Dam\n14,cow,\n14,calf,14\n15,calf,15")
  tab.click("Split by Class")
  tab.click("Crew sheet")
  expect tab.texts(css("main .pen-tags :is(h3, li)"))[..5]
    == ["Calf pen 2 head", "14's calf", "15", "Cow pen 1 head", "14"]
}

test "a calf with its mother's number is listed with her, or just after her if it's weaned" {
  tab = open_with_herd("Tag,Dam\n140,\n14,14\n15,\n14,")
  open_pen(tab, "Leftover pen")
  expect all(tab, ".members") == "In it: 14 with 14's calf, 15, 140"
  tab.click("Cancel")

  wean_every_calf(tab)
  open_pen(tab, "Leftover pen")
  expect all(tab, ".members") == "In it: 14, 14's calf, 15, 140"
}

test "pairs are listed together in a plan that doesn't sort by them, and fit a phone" {
  tab = open_with_herd(
    pairs_list + "\n840003123456789,cow,,,,\n840003123456790,calf,,,,840003123456789"
  )
  tab.resize(360, 900)
  tab.click("Crew sheet")
  expect all(tab, "main .pen-tags li")
    == "1 with 601; 2 with 602; 3 with 603 and 604; 4; 840003123456789 with 840003123456790; B1"
  expect not tab.overflows_horizontally(css("html"))
}
