import test_tabs { css, open_tab }
import ../steps { all, complaint, fullness, open_pen }

with test_tabs

test "each pen shows its head and its room, and the leftover pen is always listed" {
  tab = open_tab("/")
  expect fullness(tab)
    == "4 of 6; 2 too many · 18 of 16; 14 of 20; 78 of 120; 20 of 25; 17 of 35; 52 of 55; 3 head"
  expect tab.attribute(css(".pen-row:nth-of-type(3) .level"), "style") == "width: 70%;"
  open_pen(tab, "Leftover pen")
  expect all(tab, ".members") == "In it: 647, 1821, 2113"
}

test "the overfull flag follows a pen's room, on every line that ends there" {
  tab = open_tab("/")
  expect all(tab, "[role=tree] .overfull") == "overfull by 2; overfull by 2"
  for (room, flags) in [("17", "overfull by 1; overfull by 1"), ("18", ""), ("", "")] {
    open_pen(tab, "Loadout")
    tab.type("Head it holds", room)
    tab.click("Save")
    expect all(tab, "[role=tree] .overfull") == flags
  }
}

test "a pen needs a name of its own and a sensible room, and only an unused one can be removed" {
  tab = open_tab("/")
  tab.click("Add a pen")
  tab.click("Save")
  expect complaint(tab) == "Give the pen a name."
  tab.type("Name", "loadout ")
  expect complaint(tab) == "There's already a pen with that name."
  tab.type("Name", "Sick pen")
  tab.type("Head it holds", "-3")
  expect complaint(tab).starts_with("Give the room as a whole number")
  tab.type("Head it holds", "3")
  tab.click("Save")
  expect fullness(tab).ends_with("52 of 55; 0 of 3; 3 head")

  open_pen(tab, "Sick pen")
  tab.click("Remove this pen")
  expect fullness(tab).ends_with("52 of 55; 3 head")
  open_pen(tab, "Loadout")
  expect not tab.is_visible("Remove this pen")
}

test "the leftover pen is flagged like any other, on the page and for the crew" {
  tab = open_tab("/")
  open_pen(tab, "Leftover pen")
  tab.type("Head it holds", "0")
  tab.click("Save")
  expect all(tab, "[role=tree] .left-over .overfull") == "overfull by 3; overfull by 3"
  tab.click("Crew sheet")
  expect tab.texts(css("main .checks li"))[..2]
    == ["Leftover pen is overfull by 3 head.", "Loadout is overfull by 2 head."]
  expect all(tab, "main .pen-tags .fullness:has(.flag)")
    == "2 too many · 18 of 16; 3 too many · 3 of 0"
}
