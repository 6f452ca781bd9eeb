import test_tabs { BrowserTab, css, open_tab }
import ../rules/edits { write_branch }
import ../rules/fixtures { pairs_list }
import ../rules/moves { Place }
import ../rules/pens { Pen }
import ../rules/plan { Plan }
import ../rules/rule { Rule }
import ../steps {
  all, choose, correct, figure, open_pen, open_with_herd, open_with_plan, paste_herd, save_name,
  store_plan, wean_every_calf,
}

with test_tabs

test "the crew sheet gives the sorts in order, and every tag once" {
  tab = open_tab("/")
  tab.click("Crew sheet")
  expect all(tab, "main .totals") == "206 head · 10 sorts · 1,049 gate passes · about 4 h 23 min"
  orders = tab.texts(css("main .sentence"))
  expect orders[..2]
    == ["Run 206, and sort 4 Bulls from Cows and Calves", "Run 202, and sort 104 Cows from Calves"]
  expect orders[7] == "Calves: the 98 still standing"
  expect tab.attribute(css("main ol > li:nth-child(11) .order"), "style") == "padding-left: 8%;"
  expect all(tab, "main .into").starts_with("→ Bull pen; → Loadout; → Loadout; → Creek trap")
  expect all(tab, "main .held") == ". Hold back 1821, 2113.; . Hold back 647."

  // Six of the eight late pairs are together, in the Creek trap.
  entries = tab.texts(css("main .pen-tags li"))
  expect entries.size == 200 and entries[22..25] == ["691", "693", "1929 with 695"]
  tags = entries.flat_map(entry => entry.split_text(" with ").list().map(tag => Text(tag)))
  expect tags.size == 206 and Set.of(tags).size == 206
  expect tags[..4] == ["B7", "B9", "B12", "B14"] and tags[203..] == ["647", "1821", "2113"]
}

test "printing from the outline gives the up-to-date crew sheet, with its warnings" {
  tab = open_tab("/")
  choose(tab, "Bulls", "Move down")
  expect tab.is_visible("Print") and not tab.is_visible(css(".totals"))
  tab.set_printing(true)
  expect all(tab, ".totals").contains("949 gate passes")
  expect tab.is_visible("Loadout is overfull by 2 head.")
  expect not tab.is_visible("Print") and not tab.is_visible(css("[role=tree]"))
}

test "the crew can tell a cow from the calf that wears her number" {
  tab = open_with_herd("Tag,Class,Dam\n14,cow,\n14,calf,14\n15,calf,15")
  tab.click("Split by Class")
  tab.click("Crew sheet")
  expect tab.texts(css("main .pen-tags :is(h3, li)"))[..5]
    == ["Calf pen 2 head", "14's calf", "15", "Cow pen 1 head", "14"]
}

test "a calf with its mother's number is listed with her, or just after her if it's weaned" {
  tab = open_with_herd("Tag,Dam\n140,\n14,14\n15,\n14,")
  open_pen(tab, "Leftover pen")
  expect all(tab, ".members") == "In it: 14 with 14's calf, 15, 140"
  tab.click("Cancel")

  wean_every_calf(tab)
  open_pen(tab, "Leftover pen")
  expect all(tab, ".members") == "In it: 14, 14's calf, 15, 140"
}

test "pairs are listed together in a plan that doesn't sort by them, and fit a phone" {
  tab = open_with_herd(
    pairs_list + "\n840003123456789,cow,,,,\n840003123456790,calf,,,,840003123456789"
  )
  tab.resize(360, 900)
  tab.click("Crew sheet")
  expect all(tab, "main .pen-tags li")
    == "1 with 601; 2 with 602; 3 with 603 and 604; 4; 840003123456789 with 840003123456790; B1"
  expect not tab.overflows_horizontally(css("html"))
}

// The rules send animals to North, South and Trap, in that order.
fn three_pen_plan(list: Str, rules: [Rule]) -> Plan {
  var plan = Plan.blank(list)
  for at, name in ["North", "South", "Trap"] {
    pen = plan.add_pen(Pen { name })
    rule = rules.get(at) else continue
    _ = write_branch(edit plan, :added(Place {}), "To {name}", rule, :to_pen(pen))
  }

  plan
}

fn by_calf() -> List<Rule> {
  [
    Rule.word("Sex", "steer", whose: :calf),
    Rule.word("Sex", "heifer", whose: :calf),
    Rule.not_in_pair(),
  ]
}

fn by_class() -> List<Rule> { ["cow", "calf", "bull"].map(it => Rule.word("Class", it)) }

// Reads the list from the printed sheet, with a slash between its lines.
fn by_tag(tab: BrowserTab) -> Text {
  tab.set_printing(true)
  lines = tab.texts(css(".by-tag :is(p, li)"))
  tab.set_printing(false)
  lines.join(" / ")
}

test "the list by tag follows a move, and its undoing" {
  tab = open_with_plan(three_pen_plan(pairs_list, by_calf()))
  first = "Any other tag → North / 2 → South / 4 → Trap / 602 → South / B1 → Trap"
  expect by_tag(tab) == first
  choose(tab, "To South", "Move up")
  expect by_tag(tab) == "Any other tag → South / 1 → North / 4 → Trap / 601 → North / B1 → Trap"
  tab.click("Undo")
  expect by_tag(tab) == first
}

test "the list by tag follows a correction and a pen's new name" {
  tab = open_with_plan(three_pen_plan(pairs_list, by_calf()))
  correct(tab, "602", "Sex", "?")
  tab.click("Outline")
  open_pen(tab, "Trap")
  save_name(tab, "Bull trap")
  expect by_tag(tab)
    == "Any other tag → North / 2 → Leftover pen / 4 → Bull trap / 602 → Leftover pen / B1 → Bull trap"

  tab.click("Crew sheet")
  tab.click("Undo")
  expect all(tab, "main .by-tag li") == "2 → Leftover pen; 4 → Trap; 602 → Leftover pen; B1 → Trap"
}

test "the first of two pens that tie isn't listed by tag, and a new herd is listed afresh" {
  tab = open_with_plan(three_pen_plan(pairs_list, by_class()))
  expect by_tag(tab)
    == "Any other tag → North / 601 → South / 602 → South / 603 → South / 604 → South / B1 → Trap"

  paste_herd(
    tab,
    "Tag,Class\n100,cow\nB10,bull\n9,cow\nB2,bull\n10,cow\n601,calf\n602,calf\n603,calf\n604,calf",
  )
  expect by_tag(tab)
    == "Any other tag → South / 9 → North / 10 → North / 100 → North / B2 → Trap / B10 → Trap"
}

test "the leftover pen loses a tie, but stands for any other tag if it has the most head" {
  tab = open_with_plan(three_pen_plan("Tag,Class\n1,?\n2,bull", by_class()))
  expect by_tag(tab) == "Any other tag → Trap / 1 → Leftover pen"
  paste_herd(tab, "Tag,Class\n1,?\n2,bull\n3,?")
  expect by_tag(tab) == "Any other tag → Leftover pen / 2 → Trap"
}

test "a calf in the largest pen isn't sent after the cow whose number it wears" {
  tab = open_with_plan(three_pen_plan("Tag,Class,Dam\n14,cow,\n14,calf,14\n15,calf,", by_class()))
  expect by_tag(tab) == "Any other tag → South / 14 → North / 14's calf → South"
}

test "a herd in one pen gets one line by tag, and no herd gets no section" {
  tab = open_with_plan(three_pen_plan(pairs_list, [Rule {}]))
  expect by_tag(tab) == "Any other tag → North"
  tab.click("Crew sheet")
  expect tab.texts(css("main h2")).last() == "By tag"
  store_plan(tab, Plan.blank(""))
  expect tab.texts(css("main h2")).last() == "Who ends in each pen" and by_tag(tab) == ""
}

test "the sample has 128 entries by tag, which Show me leaves as they are" {
  set_time_limit(3m)
  tab = open_tab("/")
  before = by_tag(tab)
  expect before.starts_with("Any other tag → Hay meadow / 601 → Barn lot / ")
  expect before.ends_with(" / B14 → Bull pen")
  entries = before.split_text(" / ").list()[1..]
  expect entries.size == 128
  expect ["647 → Leftover pen", "693 → Creek trap", "2439 → Loadout"].all(it => entries.has(it))

  tab.click("Show me")
  expect figure(tab) != "1,049" and by_tag(tab) == before
}

fn columns_by_tag(tab: BrowserTab) -> Int {
  Set.of(tab.bounding_boxes(css(".by-tag li")).map(box => box.x.to_fixed(0))).size
}

test "the list by tag is in columns, which widen for a long name and still fit a phone" {
  set_time_limit(3m)
  tab = open_tab("/")
  tab.click("Crew sheet")
  tab.resize(360, 900)
  expect columns_by_tag(tab) == 2

  tab.click("Outline")
  open_pen(tab, "Barn lot")
  save_name(tab, "Northwestreplacementheiferpastureandtrap behind the old windmill")
  tab.click("Crew sheet")
  expect columns_by_tag(tab) == 1
  expect not tab.overflows_horizontally(css("html, .by-tag li"))

  // That's the width of a sheet of letter paper, inside its margins.
  tab.resize(710, 900)
  tab.set_printing(true)
  expect columns_by_tag(tab) == 3
  expect not tab.overflows_horizontally(css("html, .by-tag li"))
}
