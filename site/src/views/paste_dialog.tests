import test_tabs { css, open_tab }
import ../rules/fixtures { small_list }
import ../steps {
  all, choose, complaint, figure, fullness, names, open_pen, paste_herd, save_name, warnings,
}

with test_tabs

test "a pasted herd starts in the leftover pen, and is sorted in a few clicks" {
  tab = open_tab("/")
  tab.click("Paste your herd")
  tab.paste("Herd list", small_list.replace(",", "\t"))
  expect all(tab, ".preview") == "That's 10 head, with tags under Tag and mothers under Dam."
  tab.click("Use this list")
  expect fullness(tab) == "10 head" and figure(tab) == "0"

  tab.click("Split by Class")
  choose(tab, "Cow", "Split by Preg")
  expect names(tab) == ["Calf", "Cow", "Bred", "Open", "Left over", "Bull"]

  // That's calves from 10, cows from 5, bred from 4 and open from 2.
  expect figure(tab) == "21"
  expect all(tab, "[role=tree] .note .flag")
    == "splits 5 pairs; splits 2 pairs; splits 1 pair; splits 2 pairs"

  for _ in 0..3 { tab.click("Undo") }
  expect figure(tab) == "1,049"
}

test "a list that can't be read is refused, and what was typed is kept" {
  tab = open_tab("/")
  paste_herd(tab, "Tag,Weight\n1,1,250")
  expect complaint(tab).starts_with("Line 2 has more cells")
  expect tab.value("Herd list") == "Tag,Weight\n1,1,250"
  tab.click("Cancel")
  expect figure(tab) == "1,049"
}

test "an outline that's kept flags the columns that the new list lacks" {
  tab = open_tab("/")
  tab.click("Paste your herd")
  tab.paste("Herd list", "Tag,Class,Sex,Age,Preg,Late\n1,calf,heifer,0,,\n2,bull,,3,,")
  tab.click("Keep the present outline and pens")
  tab.click("Use this list")
  expect all(tab, "[role=tree] .flag") == "the list has no weight; the list has no weight"
  expect warnings(tab) == [
    "Pairs aren't checked, since the list has no Dam or Mother column.",
    "1 left over from Heifers, missing weight: 1.",
  ]
}

test "a pen that she sets up before pasting her herd isn't thrown out with the sample" {
  tab = open_tab("/")
  open_pen(tab, "Loadout")
  save_name(tab, "Scale pen")
  paste_herd(tab, small_list)
  expect tab.texts(css(".pen-name")).has("Scale pen")
}

type Work = move | show_me | pen | branch | condition | setting

test "a paste keeps the plan after any kind of writing, but not after only trying a move" {
  set_time_limit(3m)
  tab = open_tab("/")
  work = each(Work.move, :show_me, :pen, :branch, :condition, :setting)
  match work {
    :move => choose(tab, "Bulls", "Move down")
    :show_me => tab.click("Show me")
    :pen => tab.click("Add a pen")
    :branch | :condition => choose(tab, "Old cows", "Edit")
    :setting => tab.click("Settings")
  }

  is_writing = work is not :move | :show_me
  if work == :condition {
    tab.click("Add a condition")
    tab.type("Test 2", "is marked")
    tab.click("Save")
  } else if is_writing {
    tab.type(if work == :setting { "Title" } else { "Name" }, "Mine")
    tab.click("Save")
  }

  tab.click("Paste your herd")
  expect tab.is_checked("Keep the present outline and pens") == is_writing
}

test "the preview names the lines that quotation marks have run into one animal" {
  tab = open_tab("/")
  tab.click("Paste your herd")
  tab.paste("Herd list", "Tag,Notes\n1,\"Big Red\n2\n3\"\n4,lame")
  expect all(tab, ".preview")
    == "That's 2 head, with tags under Tag and no column of mothers. Lines 2 to 4 are read as one animal."
}

test "the preview names each wrapped row, and wrapped headings too" {
  tab = open_tab("/")
  tab.click("Paste your herd")
  tab.paste("Herd list", "Tag,\"Notes\n1\"\n\n2,\"thin\n\"\n3,\n4,\"old\nlame\"")
  expect tab.texts(css(".preview b")) == [
    "Lines 1 to 2 are read as the headings.",
    "Lines 4 to 5 are read as one animal.",
    "Lines 7 to 8 are read as one animal.",
  ]
}

test "a wrapped note with the separator in it is refused, with the way to mend it" {
  tab = open_tab("/")
  paste_herd(tab, "Tag,Class,Notes\n1,cow,\"lame, left hind\nwatch her\"\n2,calf,")
  expect complaint(tab)
    == "Line 2 can't be read. Look for a stray quotation mark, or put a wrapped note on one line."
}
