// What each dialog does when another tab changes the thing that it was opened for.
import test_tabs { BrowserTab, css, open_tab }
import ../rules/edits { remove_branch, write_branch }
import ../rules/moves { Place }
import ../rules/pens { Pen }
import ../rules/plan { Plan, saved_text }
import ../rules/rule { Rule }
import ../rules/sample { sample_plan }
import ../steps { all, choose, complaint, open_pen, store_plan, store_text, stored_text }

with test_tabs

// Cows is the last branch and Sick pen the last pen, so the next of each gets the same number.
fn ranch(cow_tag: Str = "2", branch: Str = "Cows", pen: Str = "Sick pen") -> Plan {
  var plan = Plan.blank("Tag,Class\n1,cow\n{cow_tag},cow")
  _ = write_branch(edit plan, :added(Place {}), branch, Rule.word("Class", "cow"), :sort_again)
  _ = plan.add_pen(Pen { name: pen })
  plan
}

type Form = animal | branch | inside_branch | into_pen | pen

// Returns the field that now says "Mine".
fn fill_in(tab: BrowserTab, form: Form) -> Text {
  tab.click(if form == :animal { "Herd" } else { "Outline" })
  match form {
    :animal => tab.click("2")
    :branch | :into_pen => choose(tab, "Cows", "Edit")
    :inside_branch => {
      choose(tab, "Cows", "Add a branch inside")
      tab.click("Remove condition 1")
    }
    :pen => open_pen(tab, "Sick pen")
  }

  if form == :into_pen { tab.type("Then", "Turn them into Sick pen") }
  field = if form == :animal { "Class" } else { "Name" }
  tab.type(field, "Mine")
  field
}

type Upset =
  | retitle
  | paste_longer
  | paste_other_columns
  | remove_pen
  | remove_all
  | replace_all
  | pen_cows
  | load_sample

// Returns the plans that the other tab saves, one after another.
fn saves_for(upset: Upset) -> List<Plan> {
  var plan = ranch()
  match upset {
    :retitle => plan.title = "Saturday"
    :paste_longer => plan.herd_list = "Tag,Class\n9,cow\n1,cow\n2,cow"
    :paste_other_columns => plan.herd_list = "Tag,Age,Class\n1,4,cow\n2,5,cow"
    :pen_cows => _ = write_branch(edit plan, :existing(1), "Cows", Rule {}, :to_new_pen)
    :remove_pen => plan.remove_pen(1)
    :load_sample => plan = sample_plan()
    :remove_all | :replace_all => {
      plan.herd_list = "Tag,Class\n1,cow"
      remove_branch(edit plan, 1)
      plan.remove_pen(1)
    }
  }

  if upset == :replace_all { [plan, ranch("7", "Dry cows", "Scale pen")] } else { [plan] }
}

table can_be_saved(form: Form, upset: Upset) -> Bool {
  _                 | :retitle                              => true
  _                 | :remove_all or :replace_all or :load_sample => false
  :animal           | :paste_longer or :paste_other_columns => false
  :inside_branch    | :pen_cows                             => false
  :into_pen or :pen | :remove_pen                           => false
  _                 | _                                     => true
}

test "a dialog keeps what was typed, and saves it to what was opened or says why it won't" {
  set_time_limit(5m)
  form = each(Form.all)
  tab = open_tab("/")
  for upset in Upset.all {
    store_plan(tab, ranch())
    field = fill_in(tab, form)
    title = all(tab, "dialog h2")
    saves = saves_for(upset).map(saved_text)
    for text in saves { store_text(tab, text) }
    expect (upset, all(tab, "dialog h2"), tab.value(field)) == (upset, title, "Mine")

    for _ in 0..2 { tab.click("Save") }
    stored = stored_text(tab)
    if can_be_saved(form, upset) {
      expect (upset, tab.count(css("dialog"))) == (upset, 0) and stored.contains("Mine")
    } else {
      expect (upset, complaint(tab).contains("another tab")) == (upset, true)
      expect stored == saves.last() and not complaint(tab).contains("to go ahead")
      tab.click("Cancel")
    }
  }
}
