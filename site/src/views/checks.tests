import test_tabs { css, open_tab }
import ../steps {
  all, choose, fullness, hold_above, keep_only_calves, open_with_herd, warnings, wean_every_calf,
}

with test_tabs

test "the sample's troubles are named, and one move mends the pairs and the pen" {
  tab = open_tab("/")
  expect warnings(tab) == [
    "Loadout is overfull by 2 head.",
    "2 pairs are split, calf with Late calves and mother with Open cows: 693 from 2439, 691 from 2048.",
    "2 left over from Cows, missing preg: 1821, 2113.",
    "1 left over from Calves, missing sex: 647.",
  ]
  expect all(tab, "[role=tree] .note:has(.flag)")
    == "splits 2 pairs · preg is open; splits 2 pairs · late is marked"
  expect all(tab, "[role=tree] .left-over .note") == "missing preg; missing sex"

  hold_above(tab, "Late calvers", "Open cows")
  tab.pointer_up()
  expect warnings(tab)[0] == "8 pairs stay together, and none is split."
  expect tab.count(css(".flag")) == 0
  expect fullness(tab).starts_with("4 of 6; 16 of 16; 16 of 20")
}

test "animals that no branch takes are left over" {
  tab = open_tab("/")
  choose(tab, "Steers", "Move out of its branch")
  expect warnings(tab).any(it => it.starts_with("52 left over from Calves, no branch fits"))
  expect fullness(tab).ends_with("0 of 55; 55 head")
}

test "a repeated tag and a missing mother are pointed out, but not a calf with its mother's tag" {
  tab = open_with_herd("Tag,Dam\n1,\n1,1\n2,\n2,\n3,77")
  expect warnings(tab)[..3] == [
    "1 pair stays together, and none is split.",
    "No mother in the list for 3.",
    "Listed more than once, and counted each time: 2.",
  ]
}

test "a calf isn't parted in silence from a mother who wears her own dam's number" {
  tab = open_with_herd("Tag,Class,Lot,Dam\n14,cow,keep,\n14,cow,sell,14\n601,calf,keep,14")
  keep_only_calves(tab)
  expect warnings(tab)[0] == "1 pair stays together, and none is split."
  expect warnings(tab)[1].starts_with("3 left")
  tab.click("Split by Lot")
  expect warnings(tab)
    == ["1 pair may be split, if an animal that wears its dam's number has calved: 601 from 14."]
}

test "calves whose mothers aren't found aren't said to need none" {
  tab = open_with_herd("Tag,Dam\n014,\n601,14")
  expect warnings(tab)[..2] == ["No pair could be checked.", "No mother in the list for 601."]
}

test "no pairs are said to be meant only if no calf names a mother" {
  (first, second) = (each("", "1", "77"), each("", "77"))
  tab = open_with_herd("Tag,Dam\n1,\n2,{first}\n3,{second}")
  expect tab.is_visible("No pairs are meant to stay together.") == (first == "" and second == "")
}

test "a calf with no mother given is named, on the crew sheet too, unless it's weaned" {
  tab = open_with_herd(
    "Tag,Class,Dam\n1,cow,\n2,cow,?\n601,calf,1\n602,calf,?\n603,calf,\n604,calf,2"
  )
  expect warnings(tab)[1] == "No mother given for 602."

  keep_only_calves(tab)
  expect warnings(tab)[1] == "No mother given for 602, 603."
  tab.click("Crew sheet")
  expect tab.texts(css("main .checks li"))[1] == "No mother given for 602, 603."

  wean_every_calf(tab)
  expect not all(tab, "main .checks li").contains("No mother given")
}

test "whatever is written under Dam, a calf that's in no pair is named" {
  tab = open_with_herd("Tag,Dam\n1,?\n2,Unknown\n3,n/a\n4,—")
  expect warnings(tab)[..2] == ["No pair could be checked.", "No mother given for 1, 2, 3, 4."]
}

test "a warning names 6 tags beside the outline and 30 for the crew, whose pen list has them all" {
  tags = List.filled_by(31, at => "{at + 1}")
  tab = open_with_herd("Tag,Class\n{tags.map(tag => "{tag},cow").join("\n")}")
  start = "31 left over from the herd, no branch fits:"
  expect warnings(tab).last() == "{start} 1, 2, 3, 4, 5, 6 and 25 more."
  tab.click("Crew sheet")
  expect tab.texts(css("main .checks li")).last() == "{start} {tags[..30].join(", ")} and 1 more."
  expect tab.texts(css("main .pen-tags li")) == tags
}
