// The day's title, its pace, and which pairs stay together.
import widgets/dialog
import ../day
import ../rules/draft { Clause, clauses_of, rule_of, unfinished_rule }
import ../rules/links { Pairing }
import ../rules/plan { Plan, Seconds }
import ../rules/sample { sample_plan }
import ./form { FormDialog }
import ./rule_fields { RuleFields, new_clause }

pub view SettingsDialog(on.close) {
  var title = day.plan.title
  var pace = "{day.plan.seconds_a_pass}"
  var is_weaning = day.plan.pairing == :all_weaned
  var clauses: List<Clause> = if day.plan.pairing is :kept(rule) {
    clauses_of(rule, new_clause())
  } else {
    []
  }

  live seconds = Seconds.of(try @pace.trim().to_int())
  live pairing: Pairing? = if @is_weaning { :all_weaned } else { :kept(try rule_of(@clauses)) }
  live problem: Str? = if @title.is_blank() {
    "Give the day a title."
  } else if @seconds is none {
    "Give a whole number of seconds, from 1 to 600."
  } else if @pairing is none {
    unfinished_rule
  } else {
    none
  }

  fn save() {
    next = Plan {
      ..day.plan,
      title: @title.trim(),
      pairing: @pairing else return,
      seconds_a_pass: @seconds else return,
    }

    day.change("Changed the day's settings", it => it = copy next)
  }

  action load_sample() {
    skip if running

    question = "Replace your herd, outline and pens with the sample?"
    if not await dialog.confirm(question, accept: "Replace", is_destructive: true) { return }
    day.change("Loaded the sample ranch", it => it = sample_plan())
    await on.close()
  }

  <FormDialog title="The day" problem={@problem} on.save={save()} on.close={on.close()}>
    <label>"Title" <input value={edit @title}/></label>
    <label>
      "Seconds for one animal to pass the gate" <input inputmode="numeric" value={edit @pace}/>
    </label>
    <label><input type="checkbox" checked={edit @is_weaning}/>"Every calf is being weaned"</label>
    if not @is_weaning {
      <RuleFields
        legend="A calf stays with its mother if it fits all of these"
        if_empty="With no conditions, every pair stays together."
        offers_pairs={false}
        clauses={edit @clauses}
      />
    }
    view extra() {
      <button type="button" class="ghost" on.click={load_sample()}>"Load the sample ranch"</button>
    }
  </FormDialog>
}
