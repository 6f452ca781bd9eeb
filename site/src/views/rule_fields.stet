// The fields for a rule, with a row for each condition.
import icons { Icon }
import ../day
import ../rules/draft { Clause, Kind, Subject }
import ../rules/herd { key_of }
import ./word_picker { WordPicker }

// Starts with the first column that isn't the tags.
pub fn new_clause() -> Clause {
  columns = day.cattle.columns
  Clause.about(
    columns.get(Int(day.cattle.tag_column == 0)) else columns.first() else "",
    day.cattle,
  )
}

// `if_empty` says what a rule with no conditions means.
pub view RuleFields(legend: Str, if_empty: Str, offers_pairs: Bool, edit clauses: List<Clause>) {
  fn add() {
    @clauses.push(Clause { ..new_clause(), id: (@clauses.last()?.id else 0) + 1 })
  }

  <fieldset tabindex="-1">
    <legend>{legend}</legend>
    if @clauses.is_empty() { <p class="muted">{if_empty}</p> }
    for i, clause in @clauses {
      <div class="clause" class.with-subject={offers_pairs}>
        if offers_pairs {
          <select class="subject" aria-label="Whose {i + 1}" value={edit @clauses[i].subject}>
            for subject in Subject.all { <option value={subject.name}>{subject.label}</option> }
          </select>
        }
        if clause.subject.has_column {
          // allow(old-index): The number only goes in labels, which follow the row.
          <ClauseFields number={i + 1} clause={edit @clauses[i]}/>
        }
        <button
          type="button"
          class="ghost icon"
          aria-label="Remove condition {i + 1}"
          on.click={_ = @clauses.remove(i)}
        >
          <Icon name={icons.x}/>
        </button>
      </div>
    }
    <button type="button" class="link" on.click={add()}>"Add a condition"</button>
  </fieldset>
}

view ClauseFields(number: Int, edit clause: Clause) {
  <select
    aria-label="Column {number}"
    value={@clause.column}
    on.change={@clause = Clause {
      ..Clause.about(value, day.cattle),
      id: @clause.id,
      subject: @clause.subject,
    }}
  >
    if not day.cattle.has_column(@clause.column) {
      <option value={@clause.column}>"{@clause.column} (not in the list)"</option>
    }
    for column in day.cattle.columns { <option value={key_of(column)}>{column}</option> }
  </select>
  <select aria-label="Test {number}" value={edit @clause.kind}>
    for kind in Kind.all { <option value={kind.name}>{kind.label}</option> }
  </select>
  <div class="operand">
    match @clause.kind {
      :one_of | :none_of => <WordPicker
        key={@clause.column}
        label="Words {number}"
        column={@clause.column}
        words={edit @clause.words}
        typed={edit @clause.typed}
      />
      :under | :at_least => <input
        aria-label="Number {number}"
        inputmode="numeric"
        value={edit @clause.limit}
      />
      :marked | :unmarked => {}
    }
  </div>
}
