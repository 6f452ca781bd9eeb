import test_tabs { BrowserTab, css }
import ../steps { all, choose, endings, figure, open_with_herd, paste_herd, row }

with test_tabs

fn splits_offered(tab: BrowserTab, name: Str) -> List<Text> {
  tab.click(row(name))
  tab.click("More for {name}")
  items = tab.texts(css("[role=menuitem]"))
  tab.press("escape")
  items.filter(it => it.starts_with("Split by"))
}

test "where a column has Y and N, a blank is missing even in a bunch that has only Y" {
  tab = open_with_herd(
    "Tag,Class,Bred\n1,cow,Y\n2,cow,N\n3,cow,\n11,heifer,Y\n12,heifer,Y\n13,heifer,"
  )
  tab.click("Split by Class")
  expect splits_offered(tab, "Heifer").is_empty()
  choose(tab, "Cow", "Split by Bred")
  expect tab.is_visible("1 left over from Cow, missing bred: 3.")
}

test "an age of 1 isn't a tick" {
  tab = open_with_herd(
    "Tag,Class,Age\n1,cow,4\n2,cow,5\n3,cow,6\n11,heifer,1\n12,heifer,1\n13,heifer,"
  )
  tab.click("Split by Class")
  expect splits_offered(tab, "Heifer").is_empty()
  expect splits_offered(tab, "Cow") == ["Split by Age"]
}

test "a split of pairs goes by the whole list's words too" {
  tab = open_with_herd("Tag,Bred,Dam\n1,Y,\n2,,\n3,N,\n601,,1\n602,,2")
  tab.click("Split by pairs")
  expect splits_offered(tab, "In a pair").is_empty()
}

test "where the whole list has just one tick, a blank isn't marked, and a question mark is missing" {
  tab = open_with_herd(
    "Tag,Class,Cull\n1,cow,x\n2,cow,\n3,cow,\n11,heifer,X\n12,heifer,\n13,heifer,?"
  )
  tab.click("Split by Class")
  choose(tab, "Heifer", "Split by Cull")
  expect endings(tab).ends_with("11; Cull pen; 12; Not cull pen; 13; Leftover pen")
  expect all(tab, "[role=tree] .left-over .note") == "missing cull"
}

fn list_of_lots(count: Size) -> Text {
  "Tag,Lot\n{List.filled_by(count, at => "{at + 1},L{at + 1}").join("\n")}"
}

test "a column of twelve words is offered to split by, and one of thirteen isn't" {
  set_time_limit(3m)
  tab = open_with_herd(list_of_lots(12))
  tab.click("Split by Lot")

  // That's 12 + 11 + … + 2.
  expect figure(tab) == "77"
  tab.click("Undo")
  paste_herd(tab, list_of_lots(13))
  expect all(tab, ".whole .head") == "13" and all(tab, ".additions button") == "Add a branch"
}
