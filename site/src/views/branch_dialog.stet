// The dialog that writes one branch.
import ../day
import ../rules/draft { Clause, clauses_of, rule_of, unfinished_rule }
import ../rules/edits { Onward, Target, write_branch }
import ../rules/flow { flow_of }
import ../rules/lines { lines_of }
import ../rules/naming { given_name, name_for }
import ../rules/outline { Branch, BranchId }
import ../rules/rule { Rule }
import ../rules/saving { has_place, no_place }
import ./form { FormDialog }
import ./rule_fields { RuleFields, new_clause }

// The select's values are pens' ids, and these two.
const new_pen = "new"
const sort_again = "again"

fn onward_of(choice: Str) -> Onward {
  if choice.to_int() is some(pen) {
    :to_pen(pen)
  } else if choice == new_pen {
    :to_new_pen
  } else {
    :sort_again
  }
}

fn choice_for(branch: Branch) -> Text {
  if branch.next is :pen(pen) { "{pen}" } else { sort_again }
}

fn branch_at(target: Target) -> Branch? {
  :existing(id) = target else return none
  outline.find(day.branches, id)
}

pub view BranchDialog(target: Target, on.save: BranchId, on.close) {
  var name: Text = branch_at(target).map(given_name) else ""
  var clauses: List<Clause> =
    branch_at(target).map(it => clauses_of(it.rule, new_clause())) else [new_clause()]
  var choice: Text = branch_at(target).map(choice_for) else new_pen

  live written = rule_of(@clauses)
  live suggested = @written.map(name_for) else ""
  live onward = onward_of(@choice)
  live forecast: Text? = preview(target, try @written, @onward)
  live problem: Str? = if @written is none { unfinished_rule } else { none }

  fn save() {
    finished = copy (@written else return)
    title: Text = if @name.is_blank() { @suggested } else { @name.trim() }
    var next = copy day.plan
    id = write_branch(edit next, target, title, finished, @onward)
    day.change(
      "{if target is :added(_) { "Added" } else { "Changed" }} {title}",
      it => it = copy next,
    )
    on.save(id)
  }

  <FormDialog
    title={branch_at(target)?.name else "A new branch"}
    topic={:branch(target, @onward)}
    problem={@problem}
    on.save={save()}
    on.close={on.close()}
  >
    <label>"Name" <input value={edit @name} placeholder={@suggested}/></label>
    <RuleFields
      legend="Sort off the animals that fit all of these"
      if_empty="With no conditions, it takes all that are left."
      offers_pairs={true}
      clauses={edit @clauses}
    />
    <OnwardField
      choice={edit @choice}
      lines_below={branch_at(target).map(it => outline.flatten(it.below()).size) else 0}
    />
    if @forecast is some(text) {
      <p class="preview" role="status">{text}</p>
    }
  </FormDialog>
}

view OnwardField(edit choice: Text, lines_below: Int) {
  <label>
    "Then"
    <select aria-label="Then" value={edit @choice}>
      <option value={sort_again}>"Sort them again"</option>
      <option value={new_pen}>"Turn them into a new pen"</option>
      for load in day.loads {
        <option value="{load.id}">"Turn them into {load.pen.name}"</option>
      }
    </select>
    if lines_below > 0 and @choice != sort_again {
      <small class="flag">
        "This removes the {lines_below.with_noun("line", "lines")} under it."
      </small>
    }
  </label>
}

fn preview(target: Target, written: Rule, onward: Onward) -> Text {
  if not has_place(target, day.plan) { return no_place }
  var trial = copy day.plan
  id = write_branch(edit trial, target, "", written, onward)
  counts = flow_of(trial.outline.branches, day.cattle.animals)
  line = lines_of(trial.outline.branches, counts).first_where(it => it.branch == id)
    else panic("a branch that has a place has a line")
  "It takes {line.head.with_commas()} of the {line.standing.with_commas()} head that reach it, and the day comes to {counts.passes().with_commas()} passes."
}
