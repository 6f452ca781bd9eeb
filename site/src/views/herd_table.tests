import test_tabs { css, open_tab }
import ../steps {
  all, complaint, correct, figure, fullness, open_animal, open_with_herd, search_herd,
}

with test_tabs

test "filling in a missing detail takes an animal out of the leftover pen, and saves a sort" {
  tab = open_tab("/")
  search_herd(tab, "647")
  expect all(tab, "tbody b") == "Leftover pen"
  tab.click("647")
  expect all(tab, ".route") == "Whole herd → Calves → Leftover pen"
  tab.type("Sex", "Steer")
  tab.click("Save")
  expect all(tab, "tbody b") == "North lot"

  tab.click("Outline")
  expect fullness(tab).ends_with("53 of 55; 2 head") and figure(tab) == "996"
}

test "searching for a cow finds her calf too" {
  tab = open_tab("/")
  search_herd(tab, "2439")
  expect all(tab, "tbody :is(button, b)") == "2439; Loadout; 693; Creek trap"
  expect all(tab, "thead th") == "Tag; Ends in; Class; Sex; Age; Weight; Preg; Late; Dam"
  expect all(tab, "tbody tr:last-child > *") == "693; Creek trap; calf; steer; 0; 215; ; x; 2439"
}

test "a correction keeps the whole herd, even if the list's first heading was blank" {
  tab = open_with_herd("\tSex\n601\tsteer\n602\t")
  correct(tab, "602", "Sex", "heifer")
  expect all(tab, "tbody tr > *") == "601; Leftover pen; steer; 602; Leftover pen; heifer"
}

test "a cow whose cull mark is corrected to no isn't culled" {
  tab = open_with_herd("Tag,Cull\n1,yes\n2,yes\n3,")
  tab.click("Split by Cull")
  correct(tab, "2", "Cull", "no")
  expect all(tab, "tbody b") == "Cull pen; Not cull pen; Not cull pen"
}

test "a correction that would get the list refused isn't saved" {
  tab = open_with_herd("Tag,Sex\n601,steer")
  open_animal(tab, "601")
  tab.type(css(".cells label:first-child input"), "tag")
  tab.click("Save")
  expect complaint(tab) == "That reads as a line of headings, and not as an animal."
  tab.type(css(".cells label:first-child input"), "Total")
  tab.click("Save")
  expect complaint(tab) == "That reads as a row of totals, and not as an animal."
  tab.click("Cancel")
  expect all(tab, "tbody button") == "601"
}
