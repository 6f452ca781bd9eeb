// What each dialog does when another tab changes the plan.
import test_tabs { BrowserTab, css, open_tab }
import ../rules/edits { remove_branch, write_branch }
import ../rules/fixtures { five_head }
import ../rules/moves { Place }
import ../rules/pens { Pen }
import ../rules/plan { Plan, saved_text }
import ../rules/rule { Rule }
import ../rules/sample { sample_plan }
import ../steps {
  add_pen, all, choose, complaint, correct, edit_present_list, fullness, names, open_animal,
  open_pen, open_with_herd, open_with_plan, paste_herd, pen_names, store_plan, store_text,
  stored_text,
}

with test_tabs

type Form =
  | list
  | settings
  | animal(tag: Text)
  | branch(name: Text)
  | inside_branch(name: Text)
  | into_pen(branch: Text, pen: Text)
  | pen(name: Text)

// Opens a form and types a word in it. Returns the field that has the word.
fn fill_in(tab: BrowserTab, form: Form, word: Str) -> Text {
  tab.click("Outline")
  match form {
    :list => tab.click("Paste your herd")
    :settings => tab.click("Settings")
    :animal(tag) => open_animal(tab, tag)
    :branch(name) => choose(tab, name, "Edit")
    :inside_branch(name) => {
      choose(tab, name, "Add a branch inside")
      tab.click("Remove condition 1")
    }
    :into_pen(branch, pen) => {
      choose(tab, branch, "Edit")
      tab.type("Then", "Turn them into {pen}")
    }
    :pen(name) => open_pen(tab, name)
  }

  field = match form {
    :list => "Herd list"
    :settings => "Title"
    :animal(_) => "Class"
    else => "Name"
  }

  tab.type(field, if form == :list { "Tag\n{word}" } else { word })
  field
}

test "no form saves over another tab's newer work until she has been told" {
  set_time_limit(3m)
  form = each(Form.list, :settings, :pen("Loadout"), :branch("Bulls"))
  (first, second) = (open_tab("/"), open_tab("/"))
  save = css("dialog .primary")
  _ = fill_in(first, form, "Older")
  _ = fill_in(second, form, "Newer")
  second.click(save)

  for kept in ["Newer", "Older"] {
    first.click(save)
    expect stored_text(first).contains(kept)
  }
}

// Cows is the last branch and Sick pen the last pen, so the next of each gets the same number.
fn ranch(cow_tag: Str = "2", branch: Str = "Cows", pen: Str = "Sick pen") -> Plan {
  var plan = Plan.blank("Tag,Class\n1,cow\n{cow_tag},cow")
  _ = write_branch(edit plan, :added(Place {}), branch, Rule.word("Class", "cow"), :sort_again)
  _ = plan.add_pen(Pen { name: pen })
  plan
}

type Upset =
  | retitle
  | paste_longer
  | paste_other_columns
  | remove_pen
  | remove_all
  | replace_all
  | pen_cows
  | load_sample

// Returns the plans that the other tab saves, one after another.
fn saves_for(upset: Upset) -> List<Plan> {
  var plan = ranch()
  match upset {
    :retitle => plan.title = "Saturday"
    :paste_longer => plan.herd_list = "Tag,Class\n9,cow\n1,cow\n2,cow"
    :paste_other_columns => plan.herd_list = "Tag,Age,Class\n1,4,cow\n2,5,cow"
    :pen_cows => _ = write_branch(edit plan, :existing(1), "Cows", Rule {}, :to_new_pen)
    :remove_pen => plan.remove_pen(1)
    :load_sample => plan = sample_plan()
    :remove_all | :replace_all => {
      plan.herd_list = "Tag,Class\n1,cow"
      remove_branch(edit plan, 1)
      plan.remove_pen(1)
    }
  }

  if upset == :replace_all { [plan, ranch("7", "Dry cows", "Scale pen")] } else { [plan] }
}

table can_be_saved(form: Form, upset: Upset) -> Bool {
  _                          | :retitle                              => true
  _                          | :remove_all or :replace_all or :load_sample => false
  :animal(_)                 | :paste_longer or :paste_other_columns => false
  :inside_branch(_)          | :pen_cows                             => false
  :into_pen(_, _) or :pen(_) | :remove_pen                           => false
  _                          | _                                     => true
}

test "a dialog keeps what was typed, and saves it to what was opened or says why it won't" {
  set_time_limit(5m)
  form = each(
    Form.animal("2"),
    :branch("Cows"),
    :inside_branch("Cows"),
    :into_pen("Cows", "Sick pen"),
    :pen("Sick pen"),
  )

  tab = open_tab("/")
  for upset in Upset.all {
    store_plan(tab, ranch())
    field = fill_in(tab, form, "Mine")
    title = all(tab, "dialog h2")
    saves = saves_for(upset).map(saved_text)
    for text in saves { store_text(tab, text) }
    expect (upset, all(tab, "dialog h2"), tab.value(field)) == (upset, title, "Mine")

    for _ in 0..2 { tab.click("Save") }
    stored = stored_text(tab)
    if can_be_saved(form, upset) {
      expect (upset, tab.count(css("dialog"))) == (upset, 0) and stored.contains("Mine")
    } else {
      expect (upset, complaint(tab).contains("another tab")) == (upset, true)
      expect stored == saves.last() and not complaint(tab).contains("to go ahead")
      tab.click("Cancel")
    }
  }
}

test "a list that's left open for editing doesn't wipe out another tab's correction" {
  (first, second) = (open_with_herd("Tag,Preg\n14,open"), open_tab("/"))
  edit_present_list(first)
  correct(second, "14", "Preg", "bred")
  first.click("Use this list")
  expect all(second, "tbody tr > :last-child") == "bred"
  expect complaint(first).contains("another tab")
}

test "a branch that another tab removes isn't brought back by an open dialog" {
  (first, second) = (open_tab("/"), open_tab("/"))
  choose(first, "Bulls", "Edit")
  choose(second, "Bulls", "Remove")
  expect all(first, ".preview").contains("removed in another tab")
  for _ in 0..2 { first.click("Save") }
  expect not names(first).has("Bulls")
}

test "a branch whose pen another tab removes is refused, and with another pen is warned and saved" {
  set_time_limit(3m)
  (first, second) = (open_with_herd(five_head), open_tab("/"))
  first.click("Split by Class")
  add_pen(first, "Trap")
  choose(first, "Bull", "Edit")
  first.type("Then", "Turn them into Trap")
  open_pen(second, "Trap")
  second.click("Remove this pen")
  first.click("Save")
  expect complaint(first) == "That pen has been removed in another tab. Choose another."

  first.type("Then", "Turn them into Steer pen")
  expect complaint(first) == ""
  first.click("Save")
  expect complaint(first)
    == "The plan has changed in another tab, and this may undo that. Press Save again to go ahead."
  first.click("Save")
  expect pen_names(first) == "Cow pen; Bull pen; Steer pen; Leftover pen"
  expect fullness(first) == "3 head; 0 head; 2 head; 0 head"
}

test "a new branch is refused only for as long as another tab has its bunch ending in a pen" {
  set_time_limit(3m)
  tab = open_with_plan(ranch())
  _ = fill_in(tab, :inside_branch("Cows"), "Mine")
  store_plan(tab, saves_for(:pen_cows)[0])
  no_place = "Its place in the outline has been removed in another tab."
  expect all(tab, ".preview") == no_place and complaint(tab) == ""
  tab.click("Save")
  expect complaint(tab) == no_place

  store_plan(tab, ranch())
  expect all(tab, ".preview").starts_with("It takes 2 of the 2 head")
  tab.click("Save")
  expect names(tab) == ["Cows", "Mine"]
}

const three_cows = "Tag,Preg,Age\n1,bred,3\n2,bred,4\n3,open,5"

// Returns a tab in which "open" has been typed for cow 2, and another tab.
fn while_correcting() -> (BrowserTab, BrowserTab) {
  (first, second) = (open_with_herd(three_cows), open_tab("/"))
  open_animal(first, "2")
  first.type("Preg", "open")
  (first, second)
}

fn is_told_to_reopen(tab: BrowserTab) -> Bool {
  complaint(tab) == "The herd list has changed in another tab. Cancel, and open the animal again."
}

test "a correction is kept but refused after another tab's, and can then be made afresh" {
  set_time_limit(3m)
  (first, second) = while_correcting()
  correct(second, "2", "Age", "9")
  for _ in 0..3 {
    expect first.value("Preg") == "open"
    first.click("Save")
    expect is_told_to_reopen(first)
  }

  first.click("Cancel")
  first.click("2")
  first.type("Preg", "open")
  first.click("Save")
  expect all(second, "tbody tr:nth-child(2) > *") == "2; Leftover pen; open; 9"
}

test "a correction is saved after a warning, if another tab has only added a pen" {
  set_time_limit(3m)
  (first, second) = while_correcting()
  add_pen(second, "Sick pen")
  first.click("Save")
  expect complaint(first).ends_with("Press Save again to go ahead.")
  first.click("Save")
  expect all(first, "tbody tr:nth-child(2) > *") == "2; Leftover pen; open; 4"
  expect pen_names(second) == "Sick pen; Leftover pen"
}

test "a correction doesn't land on another animal when another tab pastes a list" {
  set_time_limit(3m)
  list = each(three_cows.replace("Age\n", "Age\n9,bred,2\n"), "Tag,Preg,Age\n1,bred,3")
  (first, second) = while_correcting()
  paste_herd(second, list)
  expect all(first, "dialog h2") == "Tag 2"
  first.type("Preg", "open")
  for _ in 0..2 { first.click("Save") }
  expect is_told_to_reopen(first)
  edit_present_list(second)
  expect second.value("Herd list") == list
}

test "a correction is still refused after another tab undoes its own" {
  set_time_limit(3m)
  (first, second) = (open_with_herd(five_head), open_tab("/"))
  open_animal(first, "2")
  first.type("Class", "bull")
  correct(second, "3", "Class", "steer")
  second.click("Undo")
  for _ in 0..3 {
    first.click("Save")
    expect is_told_to_reopen(first)
  }

  expect all(second, "tbody tr > :last-child") == "cow; cow; cow; bull; steer"
}
