import test_tabs { open_tab }
import ../rules/fixtures { pairs_list }
import ../steps {
  all, choose, complaint, figure, fullness, names, news, notes, open_with_herd, paste_herd,
  pen_names, pick_word, row,
}

with test_tabs

test "editing a rule previews its counts, and only saving changes the outline" {
  tab = open_tab("/")
  tab.double_click(row("Old cows"))
  tab.type("Number 1", "99")

  // Nothing is cut from the 93, and the 7 old cows stand through both later sorts.
  expect all(tab, ".preview")
    == "It takes 0 of the 93 head that reach it, and the day comes to 970 passes."
  tab.press("escape")
  expect figure(tab) == "1,049"

  tab.click("Edit Old cows")
  expect tab.value("Number 1") == "11"
  tab.type("Then", "Turn them into Hay meadow")
  tab.click("Save")
  expect fullness(tab).starts_with("4 of 6; 11 of 16; 14 of 20; 85 of 120")
  expect news(tab) == "Changed Old cows: as many passes, and 7 animals change pens."
}

test "a half-filled branch isn't saved, and a finished one gets a name and a pen" {
  tab = open_tab("/")
  choose(tab, "Open cows", "Add a branch above")
  tab.click("Save")
  expect complaint(tab) == unfinished_rule
  tab.type("Column 1", "Tag")
  pick_word(tab, 1, "1821")
  tab.click("Name")
  tab.click("Save")
  expect names(tab)[1..4] == ["Cows", "1821", "Open cows"]
  expect fullness(tab).ends_with("52 of 55; 1 head; 2 head")
}

test "an ending can be split further, and a removed branch's animals are left over" {
  tab = open_tab("/")
  choose(tab, "Bulls", "Split by Age")
  expect names(tab)[..3] == ["Bulls", "Age 5 and up", "Age under 5"] and figure(tab) == "1,053"
  choose(tab, "Heifers", "Remove, with all under it")
  expect fullness(tab).ends_with("0 of 25; 0 of 35; 52 of 55; 2 head; 2 head; 40 head")
  tab.click("Undo")
  expect names(tab).has("Replacements")
}

test "penning a whole branch says what it will remove" {
  tab = open_tab("/")
  choose(tab, "Calves", "Edit")
  tab.type("Then", "Turn them into North lot")
  expect all(tab, "dialog .flag") == "This removes the 5 lines under it."
  tab.click("Remove condition 1")
  tab.click("Save")
  expect names(tab).last() == "Calves" and fullness(tab).contains("43 too many · 98 of 55")
}

test "a branch that's added inside another comes last there, and doesn't take the held cows" {
  tab = open_tab("/")
  choose(tab, "Cows", "Add a branch inside")
  tab.click("Remove condition 1")
  expect all(tab, ".preview").starts_with("It takes 0 of the 2 head")
  tab.click("Save")
  expect names(tab)[5..8] == ["Bred cows", "The rest", "Left over"]
}

test "the crew isn't given the old limit after a split's limit is changed" {
  tab = open_with_herd("Tag,Weight\n1,400\n2,500\n3,600")
  tab.click("Split by Weight")
  choose(tab, "Weight 500 and up", "Edit")
  tab.type("Number 1", "550")
  tab.click("Save")
  tab.click("Crew sheet")
  expect all(tab, "main ol > li:first-child :is(b, .into)")
    == "Weight 550 and up; → Weight 550 and up pen"
}

test "a name that the page gave follows any change to the rule, and one that she gave stays" {
  set_time_limit(3m)
  (typed, kind) = (each("", "Heavies"), each("is under", "is marked", "isn't marked"))
  tab = open_with_herd("Tag,Weight\n1,400\n2,500\n3,600")

  // The first branch is edited into the rule that the second is written with.
  for is_edited in [true, false] {
    tab.click("Add a branch")
    tab.type("Name", typed)
    if is_edited {
      tab.click("Save")
      choose(tab, names(tab)[0], "Edit")
    }

    tab.type("Test 1", kind)
    tab.click("Save")
  }

  name = names(tab)[1]
  expect names(tab)[0] == name and pen_names(tab) == "{name} pen; {name} pen 2; Leftover pen"
}

test "a herd is split by pairs, and then its pairs by their cows" {
  tab = open_with_herd(pairs_list)
  expect not tab.is_visible("Split by cow's Preg")
  tab.click("Split by pairs")
  expect names(tab) == ["In a pair", "Not in a pair"]
  expect all(tab, "[role=tree] .head") == "7; 2" and figure(tab) == "9"

  choose(tab, "In a pair", "Split by cow's Preg")
  expect names(tab) == ["In a pair", "Cow's preg bred", "Cow's preg open", "Not in a pair"]
  expect all(tab, "[role=tree] .head") == "7; 5; 2; 2" and figure(tab) == "16"
  tab.click("Undo")
  expect names(tab) == ["In a pair", "Not in a pair"] and figure(tab) == "9"
}

test "a rule on a column that has left the list opens, and saving it untouched is no change" {
  set_time_limit(3m)
  tab = open_with_herd("Tag,Weight\n1,400\n2,500\n3,600")
  tab.click("Split by Weight")
  paste_herd(tab, "Tag,Class\n1,cow\n2,cow")
  choose(tab, "Weight 500 and up", "Edit")
  expect tab.value("Column 1") == "weight"
  expect all(tab, "dialog option[value=weight]") == "weight (not in the list)"
  tab.click("Save")
  expect not tab.is_visible("Save") and all(tab, ".whole .head") == "2"
  expect notes(tab)[0] == "the list has no weight · weight 500 or more"
  tab.click("Undo")
  expect all(tab, ".whole .head") == "3"
}
