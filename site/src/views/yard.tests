import test_tabs { BrowserTab, css, open_tab }
import ../rules/fixtures { five_head }
import ../steps {
  add_pen, all, choose, complaint, fullness, names, open_pen, open_with_herd, pen_names, pick_word,
  save_name, store_text,
}

with test_tabs

test "each pen shows its head and its room, and the leftover pen is always listed" {
  tab = open_tab("/")
  expect fullness(tab)
    == "4 of 6; 2 too many · 18 of 16; 14 of 20; 78 of 120; 20 of 25; 17 of 35; 52 of 55; 3 head"
  expect tab.attribute(css(".pen-row:nth-of-type(3) .level"), "style") == "width: 70%;"
  open_pen(tab, "Leftover pen")
  expect all(tab, ".members") == "In it: 647, 1821, 2113"
}

test "the overfull flag follows a pen's room, on every line that ends there" {
  tab = open_tab("/")
  expect all(tab, "[role=tree] .overfull") == "overfull by 2; overfull by 2"
  for (room, flags) in [("17", "overfull by 1; overfull by 1"), ("18", ""), ("", "")] {
    open_pen(tab, "Loadout")
    tab.type("Head it holds", room)
    tab.click("Save")
    expect all(tab, "[role=tree] .overfull") == flags
  }
}

test "a pen needs a name of its own and a sensible room, and only an unused one can be removed" {
  tab = open_tab("/")
  tab.click("Add a pen")
  tab.click("Save")
  expect complaint(tab) == "Give the pen a name."
  tab.type("Name", "loadout ")
  expect complaint(tab) == "There's already a pen with that name."
  tab.type("Name", "Sick pen")
  tab.type("Head it holds", "-3")
  expect complaint(tab).starts_with("Give the room as a whole number")
  tab.type("Head it holds", "3")
  tab.click("Save")
  expect fullness(tab).ends_with("52 of 55; 0 of 3; 3 head")

  open_pen(tab, "Sick pen")
  tab.click("Remove this pen")
  expect fullness(tab).ends_with("52 of 55; 3 head")
  open_pen(tab, "Loadout")
  expect not tab.is_visible("Remove this pen")
}

test "the leftover pen is flagged like any other, on the page and for the crew" {
  tab = open_tab("/")
  open_pen(tab, "Leftover pen")
  tab.type("Head it holds", "0")
  tab.click("Save")
  expect all(tab, "[role=tree] .left-over .overfull") == "overfull by 3; overfull by 3"
  tab.click("Crew sheet")
  expect tab.texts(css("main .checks li"))[..2]
    == ["Leftover pen is overfull by 3 head.", "Loadout is overfull by 2 head."]
  expect all(tab, "main .pen-tags .fullness:has(.flag)")
    == "2 too many · 18 of 16; 3 too many · 3 of 0"
}

fn send(tab: BrowserTab, word: Str, pen: Str) {
  tab.click("Add a branch")
  pick_word(tab, 1, word)
  tab.click("Name")
  tab.type("Then", "Turn them into {pen}")
  tab.click("Save")
}

fn add_word(tab: BrowserTab, branch: Str, word: Str) {
  choose(tab, branch, "Edit")
  pick_word(tab, 1, word)
  tab.click("Name")
  tab.click("Save")
}

fn name_branch(tab: BrowserTab, branch: Str, name: Str) {
  choose(tab, branch, "Edit")
  save_name(tab, name)
}

test "a pen that she added stays, though it has just the name that the page would have given it" {
  set_time_limit(3m)
  tab = open_with_herd(five_head)
  add_pen(tab, "Bull pen")
  send(tab, "bull", "Bull pen")
  tab.reload()
  add_word(tab, "Bull", "steer")
  expect pen_names(tab) == "Bull pen; Leftover pen"
  name_branch(tab, "Bull or steer", "Herd sires")
  expect pen_names(tab) == "Bull pen; Leftover pen"
  choose(tab, "Herd sires", "Remove")
  expect pen_names(tab) == "Bull pen; Leftover pen"
}

test "the leftover pen isn't renamed with a branch" {
  set_time_limit(3m)
  tab = open_with_herd("Tag,Group\n1,leftover\n2,sale\n3,")
  send(tab, "leftover", "Leftover pen")
  add_word(tab, "Leftover", "sale")
  expect pen_names(tab) == "Leftover pen"
}

test "after a reload, a pen that she renamed stays, and the page's own still follow their branches" {
  set_time_limit(3m)
  tab = open_with_herd(five_head)
  tab.click("Split by Class")
  open_pen(tab, "Steer pen")
  save_name(tab, "Steer pen 3")

  // Saving a pen as it is doesn't make it hers.
  open_pen(tab, "Bull pen")
  tab.click("Save")
  tab.reload()
  choose(tab, "Steer", "Remove")
  expect pen_names(tab) == "Cow pen; Bull pen; Steer pen 3; Leftover pen"
  expect fullness(tab) == "3 head; 1 head; 0 head; 1 head"
  name_branch(tab, "Cow", "Mothers")
  choose(tab, "Bull", "Remove")
  expect pen_names(tab) == "Mothers pen; Steer pen 3; Leftover pen"
}

test "a pen that the page had to number goes with its branch, and hers of that name stays" {
  set_time_limit(3m)
  tab = open_with_herd(five_head)
  add_pen(tab, "Cow pen")
  tab.click("Split by Class")
  expect pen_names(tab) == "Cow pen; Cow pen 2; Bull pen; Steer pen; Leftover pen"
  choose(tab, "Cow", "Remove")
  expect pen_names(tab) == "Cow pen; Bull pen; Steer pen; Leftover pen"
}

test "a pen takes only its branch's first given name, and goes with it only under that name" {
  set_time_limit(3m)
  tab = open_with_herd(five_head)
  tab.click("Split by Class")
  all_four = "Mothers pen; Bull pen; Steer pen; Leftover pen"
  name_branch(tab, "Cow", "Mothers")
  expect pen_names(tab) == all_four
  name_branch(tab, "Mothers", "Dams")
  expect pen_names(tab) == all_four
  choose(tab, "Dams", "Remove")
  expect pen_names(tab) == all_four and not names(tab).has("Dams")

  tab.click("Undo")
  name_branch(tab, "Dams", "Mothers")
  choose(tab, "Mothers", "Remove")
  expect pen_names(tab) == "Bull pen; Steer pen; Leftover pen"
}

test "every pen of a plan that was saved before pens had makers is hers" {
  set_time_limit(3m)
  tab = open_tab("/")
  store_text(
    tab,
    `{"title":"Fall sort","herd_list":"Tag,Class\n1,cow","branches":[{"id":1,"name":"Cow",`
      + `"rule":{"conditions":[{"column":"class","check":{"one_of":["cow"]}}]},"next":{"pen":1}}],`
      + `"pens":[[0,{"name":"Leftover pen"}],[1,{"name":"Cow pen"}]],`
      + `"pairing":{"kept":{"conditions":[]}},"seconds_a_pass":15}`,
  )
  tab.reload()
  name_branch(tab, "Cow", "Mothers")
  expect pen_names(tab) == "Cow pen; Leftover pen"
  tab.click("Undo")
  choose(tab, "Cow", "Remove")
  expect pen_names(tab) == "Cow pen; Leftover pen"
}
