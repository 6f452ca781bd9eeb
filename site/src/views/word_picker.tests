// Typing and picking a condition's words.
import test_tabs { BrowserTab, css, open_tab, role }
import ../rules/draft { unfinished_rule }
import ../rules/edits { write_branch }
import ../rules/moves { Place }
import ../rules/plan { Plan }
import ../rules/rule { Rule }
import ../steps {
  all, complaint, endings, names, notes, open_pen, open_with_herd, pick_word, row, store_plan,
}

with test_tabs

const overlapping_list = "Tag,Sex,Preg\n140,female,not bred\n14,female,bred\nB1,male,"

fn enter_word(tab: BrowserTab, number: Int, typed: Str) {
  tab.type("Words {number}", typed)
  tab.press("enter")
}

test "Enter takes the word that was typed, though an earlier one has it inside" {
  set_time_limit(3m)
  (column, typed, note, taken) = each(
    ("Sex", "Male", "sex is male", "B1"),
    ("Sex", "fem", "sex is female", "14, 140"),
    ("Tag", "14", "tag is 14", "14"),
    ("Preg", "bred", "preg is bred", "14"),
  )
  tab = open_with_herd(overlapping_list)
  tab.click("Add a branch")
  tab.type("Name", "Taken")
  tab.type("Column 1", column)
  enter_word(tab, 1, typed)
  tab.click("Save")
  expect notes(tab)[0] == note
  open_pen(tab, "Taken pen")
  expect all(tab, ".members") == "In it: {taken}"
}

test "Enter adds nothing for a word that the condition has already" {
  tab = open_with_herd(overlapping_list)
  tab.click("Add a branch")
  tab.type("Column 1", "Preg")
  pick_word(tab, 1, "bred")
  enter_word(tab, 1, "bred")
  tab.click("Save")
  expect notes(tab)[0] == "preg is bred"
}

test "a word that's already chosen heads the list, and one that isn't in the column is said not to be" {
  tab = open_with_herd("Tag,Preg\n1,not bred\n2,bred")
  tab.click("Add a branch")
  pick_word(tab, 1, "bred")
  tab.type("Words 1", "bred")
  expect all(tab, "[role=option]") == "bred (already chosen); not bred"
  tab.type("Words 1", "open")
  expect tab.is_visible("Nothing else like that is in this column.")
}

fn chips(tab: BrowserTab) -> List<Text> {
  tab.texts(css(".chip")).map(it => Text(it.replace("×", "").trim()))
}

test "in either dialog, Enter leaves a condition with just the whole words that were typed" {
  set_time_limit(3m)
  (dialog, is_list_closed) = (each("Add a branch", "Settings"), each(false, true))

  // Each of these is inside an earlier one, a later one or both.
  words: List<Text> = ["not bred", "red", "bred", "bred late", "not bred yet"]
  tab = open_with_herd("Tag,Preg\n{words.map(it => "1,{it}").join("\n")}")
  tab.click(dialog)
  if dialog == "Settings" { tab.click("Add a condition") }

  var taken = Set<Text>()
  for word in [
    "bred", "bred", "not bred", "red", "red", "bred late", "not bred", "not bred yet", "red",
  ] {
    tab.type("Words 1", " {word.upper_ascii()}")
    if is_list_closed { tab.press("escape") }
    tab.press("enter")
    _ = taken.add(word)
    expect chips(tab) == taken.keys() and tab.value("Words 1") == "" and tab.is_focused("Words 1")
  }
}

test "the arrows and the mouse can still take another word than the one that was typed" {
  set_time_limit(3m)
  (has_it, is_by_mouse) = (each(false, true), each(false, true))
  tab = open_with_herd("Tag,Preg\n1,bred\n2,not bred")
  tab.click("Add a branch")
  if has_it { pick_word(tab, 1, "bred") }
  tab.type("Words 1", "bred")
  if is_by_mouse {
    tab.click(role(:option, "not bred"))
  } else {
    tab.press("down")
    tab.press("enter")
  }

  expect chips(tab).join(", ") == if has_it { "bred, not bred" } else { "not bred" }
}

test "a word that's typed but not picked stops Save, until it's picked or cleared" {
  set_time_limit(3m)
  is_picked = each(true, false)
  tab = open_with_herd("Tag,Preg\n1,bred\n2,late\n3,open")
  tab.click("Add a branch")
  tab.type("Name", "Sell")
  tab.type("Test 1", "isn't")
  enter_word(tab, 1, "bred")
  tab.type("Words 1", "late")
  tab.press("tab")
  tab.click("Save")
  expect complaint(tab) == unfinished_rule and tab.value("Words 1") == "late"
  expect not names(tab).has("Sell")

  if is_picked { pick_word(tab, 1, "late") } else { tab.type("Words 1", "") }
  tab.click("Name")
  tab.click("Save")
  expect endings(tab)
    == "1; Leftover pen; 2; {if is_picked { "Leftover" } else { "Sell" }} pen; 3; Sell pen"
}

// What she does next, with "late" typed but not picked in the second of three conditions.
table Then      | leaves_text: Bool {
  nothing       | true
  negate        | true
  add_one       | true
  remove_first  | true
  remove_last   | true
  remove_it     | false
  type_spaces   | false
  other_column  | false
  other_test    | false
  test_and_back | false
  hide_and_back | false
}

fn go_on(tab: BrowserTab, then: Then, dialog: Str) {
  match then {
    :nothing => {}
    :negate => tab.type("Test 2", "isn't")
    :add_one => {
      tab.click("Add a condition")
      tab.type("Test 4", "is marked")
    }
    :remove_first => tab.click("Remove condition 1")
    :remove_last => tab.click("Remove condition 3")
    :remove_it => tab.click("Remove condition 2")
    :type_spaces => tab.type("Words 2", "  ")
    :other_column => {
      tab.type("Column 2", "Tag")
      enter_word(tab, 2, "1")
    }
    :other_test => tab.type("Test 2", "is marked")
    :test_and_back => for kind in ["is marked", "is"] { tab.type("Test 2", kind) }
    :hide_and_back => if dialog == "Settings" {
      for _ in 0..2 { tab.click("Every calf is being weaned") }
    } else {
      for subject in ["Is in a pair", "Its own"] { tab.type("Whose 2", subject) }
    }
  }
}

test "in either dialog, Save refuses exactly while a field of words shows unpicked text" {
  set_time_limit(5m)
  dialog = each("Edit Bred", "Settings")
  rule = Rule { conditions: List.filled(3, Rule.word("Preg", "bred").conditions[0]) }
  var plan = Plan { ..Plan.blank("Tag,Preg\n1,bred\n2,late"), pairing: :kept(rule) }
  _ = write_branch(edit plan, :added(Place {}), "Bred", rule, :to_new_pen)
  tab = open_tab("/")
  for then in Then.all {
    store_plan(tab, plan)
    tab.click(row("Bred"))
    tab.click(dialog)
    tab.type("Words 2", "late")
    tab.press("escape")
    go_on(tab, then, dialog)
    tab.focus("Save")

    fields = [1, 2, 3].map(number => "Words {number}").filter(it => tab.is_visible(it))
    expect fields.count(it => tab.value(it) == "late") == Int(then.leaves_text)
    tab.click("Save")
    expect (then, complaint(tab)) == (then, if then.leaves_text { unfinished_rule } else { "" })
    if then.leaves_text { tab.click("Cancel") }
    expect tab.count(css("dialog")) == 0
  }
}
