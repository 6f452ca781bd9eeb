// The fields for a rule, with a row for each condition.
import icons { Icon }
import widgets/combobox
import ../day
import ../rules/draft { Clause, Kind, Subject }
import ../rules/herd { key_of }

// Starts with the first column that isn't the tags.
pub fn new_clause() -> Clause {
  columns = day.cattle.columns
  Clause.about(
    columns.get(Int(day.cattle.tag_column == 0)) else columns.first() else "",
    day.cattle,
  )
}

// `if_empty` says what a rule with no conditions means.
pub view RuleFields(legend: Str, if_empty: Str, offers_pairs: Bool, edit clauses: List<Clause>) {
  fn add() {
    @clauses.push(Clause { ..new_clause(), id: (@clauses.last()?.id else 0) + 1 })
  }

  <fieldset tabindex="-1">
    <legend>{legend}</legend>
    if @clauses.is_empty() { <p class="muted">{if_empty}</p> }
    for i, clause in @clauses {
      <div class="clause" class.with-subject={offers_pairs}>
        if offers_pairs {
          <select class="subject" aria-label="Whose {i + 1}" value={edit @clauses[i].subject}>
            for subject in Subject.all { <option value={subject.name}>{subject.label}</option> }
          </select>
        }
        if clause.subject.has_column {
          // allow(old-index): The number only goes in labels, which follow the row.
          <ClauseFields number={i + 1} clause={edit @clauses[i]}/>
        }
        <button
          type="button"
          class="ghost icon"
          aria-label="Remove condition {i + 1}"
          on.click={_ = @clauses.remove(i)}
        >
          <Icon name={icons.x}/>
        </button>
      </div>
    }
    <button type="button" class="link" on.click={add()}>"Add a condition"</button>
  </fieldset>
}

view ClauseFields(number: Int, edit clause: Clause) {
  <select
    aria-label="Column {number}"
    value={@clause.column}
    on.change={@clause = Clause {
      ..Clause.about(value, day.cattle),
      id: @clause.id,
      subject: @clause.subject,
    }}
  >
    if not day.cattle.has_column(@clause.column) {
      <option value={@clause.column}>"{@clause.column} (not in the list)"</option>
    }
    for column in day.cattle.columns { <option value={key_of(column)}>{column}</option> }
  </select>
  <select aria-label="Test {number}" value={edit @clause.kind}>
    for kind in Kind.all { <option value={kind.name}>{kind.label}</option> }
  </select>
  <div class="operand">
    match @clause.kind {
      :one_of | :none_of => <WordPicker
        key={@clause.column}
        label="Words {number}"
        column={@clause.column}
        words={edit @clause.words}
        typed={edit @clause.typed}
      />
      :under | :at_least => <input
        aria-label="Number {number}"
        inputmode="numeric"
        value={edit @clause.limit}
      />
      :marked | :unmarked => {}
    }
  </div>
}

view WordPicker(label: Str, column: Str, edit words: List<Text>, edit typed: Text) {
  // MultiSelect keeps its own text, so it's emptied by starting it over.
  var restarts = 0

  // It also comes back empty after it has been hidden.
  task forget_typed { @typed = "" }

  live known = day.cattle.words_in(column).map(word => key_of(word.text))
  live wanted = key_of(@typed)
  live is_whole = @known.has(@wanted)

  // Enter takes the first option, so a whole word comes before those that it's only part of.
  live options = (if @is_whole { [first_option(@wanted, @words)] } else { [] })
    + options_for(@known.filter(word => word.contains(@wanted) and word != @wanted))

  // This only hears Enter while the list is closed.
  fn take_whole_word(key: KeyEvent) {
    if not key.in_text_field or not @is_whole { return }
    key.prevent_default()
    if not @words.has(@wanted) { @words.push(@wanted) }
    (@typed, @restarts) = ("", @restarts + 1)
  }

  <div on.keydown.enter={take_whole_word(event)}>
    <combobox.MultiSelect
      key={@restarts}
      autofocus={@restarts > 0}
      aria-label={label}
      placeholder="Choose…"
      chosen={options_for(@words)}
      options={@options}
      no_options="Nothing else like that is in this column."
      on.search={@typed = value}
      on.change={
        @words = value.filter(option => option.value != no_word).map(option => copy option.value)
      }
    />
  </div>
}

// This is the value of an option that adds nothing.
const no_word = ""

// MultiSelect leaves a chosen word out of its list, so that one needs a stand-in.
fn first_option(word: Str, chosen: [Text]) -> combobox.Option {
  if chosen.has(word) {
    combobox.Option { value: no_word, label: "{word} (already chosen)" }
  } else {
    combobox.Option { value: word, label: word }
  }
}

fn options_for(words: [Text]) -> List<combobox.Option> {
  words.map(word => combobox.Option { value: word, label: word })
}
