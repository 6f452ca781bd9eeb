import test_tabs { BrowserTab, css, open_tab }
import ../steps {
  add_pen, all, complaint, correct, edit_present_list, figure, fullness, open_animal,
  open_with_herd, paste_herd, pen_names, search_herd,
}

with test_tabs

test "filling in a missing detail takes an animal out of the leftover pen, and saves a sort" {
  tab = open_tab("/")
  search_herd(tab, "647")
  expect all(tab, "tbody b") == "Leftover pen"
  tab.click("647")
  expect all(tab, ".route") == "Whole herd → Calves → Leftover pen"
  tab.type("Sex", "Steer")
  tab.click("Save")
  expect all(tab, "tbody b") == "North lot"

  tab.click("Outline")
  expect fullness(tab).ends_with("53 of 55; 2 head") and figure(tab) == "996"
}

test "searching for a cow finds her calf too" {
  tab = open_tab("/")
  search_herd(tab, "2439")
  expect all(tab, "tbody :is(button, b)") == "2439; Loadout; 693; Creek trap"
  expect all(tab, "thead th") == "Tag; Ends in; Class; Sex; Age; Weight; Preg; Late; Dam"
  expect all(tab, "tbody tr:last-child > *") == "693; Creek trap; calf; steer; 0; 215; ; x; 2439"
}

test "a correction keeps the whole herd, even if the list's first heading was blank" {
  tab = open_with_herd("\tSex\n601\tsteer\n602\t")
  correct(tab, "602", "Sex", "heifer")
  expect all(tab, "tbody tr > *") == "601; Leftover pen; steer; 602; Leftover pen; heifer"
}

test "a cow whose cull mark is corrected to no isn't culled" {
  tab = open_with_herd("Tag,Cull\n1,yes\n2,yes\n3,")
  tab.click("Split by Cull")
  correct(tab, "2", "Cull", "no")
  expect all(tab, "tbody b") == "Cull pen; Not cull pen; Not cull pen"
}

test "a correction that would get the list refused isn't saved" {
  tab = open_with_herd("Tag,Sex\n601,steer")
  open_animal(tab, "601")
  tab.type(css(".cells label:first-child input"), "tag")
  tab.click("Save")
  expect complaint(tab) == "That reads as a line of headings, and not as an animal."
  tab.type(css(".cells label:first-child input"), "Total")
  tab.click("Save")
  expect complaint(tab) == "That reads as a row of totals, and not as an animal."
  tab.click("Cancel")
  expect all(tab, "tbody button") == "601"
}

const three_cows = "Tag,Preg,Age\n1,bred,3\n2,bred,4\n3,open,5"

// Returns a tab in which "open" has been typed for cow 2, and another tab.
fn while_correcting() -> (BrowserTab, BrowserTab) {
  (first, second) = (open_with_herd(three_cows), open_tab("/"))
  open_animal(first, "2")
  first.type("Preg", "open")
  (first, second)
}

fn is_told_to_reopen(tab: BrowserTab) -> Bool {
  complaint(tab) == "The herd list has changed in another tab. Cancel, and open the animal again."
}

test "a correction is kept but refused after another tab's, and can then be made afresh" {
  set_time_limit(3m)
  (first, second) = while_correcting()
  correct(second, "2", "Age", "9")
  for _ in 0..3 {
    expect first.value("Preg") == "open"
    first.click("Save")
    expect is_told_to_reopen(first)
  }

  first.click("Cancel")
  first.click("2")
  first.type("Preg", "open")
  first.click("Save")
  expect all(second, "tbody tr:nth-child(2) > *") == "2; Leftover pen; open; 9"
}

test "a correction is saved after a warning, if another tab has only added a pen" {
  set_time_limit(3m)
  (first, second) = while_correcting()
  add_pen(second, "Sick pen")
  first.click("Save")
  expect complaint(first).ends_with("Press Save again to go ahead.")
  first.click("Save")
  expect all(first, "tbody tr:nth-child(2) > *") == "2; Leftover pen; open; 4"
  expect pen_names(second) == "Sick pen; Leftover pen"
}

test "a correction doesn't land on another animal when another tab pastes a list" {
  set_time_limit(3m)
  list = each(three_cows.replace("Age\n", "Age\n9,bred,2\n"), "Tag,Preg,Age\n1,bred,3")
  (first, second) = while_correcting()
  paste_herd(second, list)
  expect all(first, "dialog h2") == "Tag 2"
  first.type("Preg", "open")
  for _ in 0..2 { first.click("Save") }
  expect is_told_to_reopen(first)
  edit_present_list(second)
  expect second.value("Herd list") == list
}
