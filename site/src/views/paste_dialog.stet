// The dialog that takes a herd list.
import ../day
import ../rules/herd { Herd, WrappedRow }
import ../rules/herd_list
import ../rules/plan { Plan }
import ../rules/sample { has_own_work }
import ./form { FormDialog }

type Reading = understood(Herd) | refused(Text)

fn reading_of(text: Str) -> Reading {
  :understood(herd_list.read(text) catch e { return :refused(e.message()) })
}

pub view PasteDialog(on.save, on.close) {
  var text = ""

  // The sample's outline is seldom wanted for a real herd, but her own usually is.
  var keeps_outline = has_own_work(day.plan)

  live reading = reading_of(@text)
  live problem: Text? = if @reading is :refused(why) { why } else { none }

  fn save() {
    next = if @keeps_outline { Plan { ..day.plan, herd_list: @text } } else { Plan.blank(@text) }
    day.change("Pasted a herd list", it => it = copy next)
    on.save()
  }

  <FormDialog
    title="Paste your herd list"
    accept="Use this list"
    problem={@problem}
    on.save={save()}
    on.close={on.close()}
  >
    <p>
      "Copy it from a spreadsheet, with its headings. Any column can be sorted on. "
      "One headed Dam or Mother, with each mother's tag, ties the pairs. It stays in this browser."
    </p>
    <textarea
      aria-label="Herd list"
      spellcheck="false"
      placeholder="Tag, Class, Sex, Preg, Dam\n14, cow, , bred,\n601, calf, steer, , 14"
      value={edit @text}
    ></textarea>
    if @reading is :understood(cattle) {
      <p class="preview" role="status">
        {summary_of(cattle)}
        for row in cattle.wrapped_rows key row.first { " " <b>{warning_of(row)}</b> }
      </p>
    }
    <label>
      <input type="checkbox" checked={edit @keeps_outline}/>"Keep the present outline and pens"
    </label>
    view extra() {
      if @text.is_empty() {
        <button
          type="button"
          class="ghost"
          on.click={(@text, @keeps_outline) = (day.plan.herd_list, true)}
        >
          "Edit the present list"
        </button>
      }
    }
  </FormDialog>
}

fn summary_of(cattle: Herd) -> Text {
  mothers =
    cattle.mother_column.map(at => "mothers under {cattle.columns[at]}") else "no column of mothers"
  "That's {cattle.animals.size.with_commas()} head, with tags under {cattle.columns[cattle.tag_column]} and {mothers}."
}

fn warning_of(row: WrappedRow) -> Text {
  "Lines {row.first} to {row.last} are read as {if row.is_headings { "the headings" } else { "one animal" }}."
}
