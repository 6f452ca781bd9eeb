// The herd list, with each animal's pen.
import fields
import extra/data_table { DataTable }
import ../day
import ../rules/herd_list
import ../rules/route { route_of }
import ./form { FormDialog }

data AnimalRow { position: Int, tag: Text, pen: Text, cells: List<Text> }
AnimalRow is fields.Fields

fn row_at(position: Int) -> AnimalRow {
  animal = day.cattle.animals[position]
  AnimalRow {
    position,
    tag: animal.tag,
    pen: day.pen_name(day.outcome.ends[position]),
    cells: animal.cells,
  }
}

// The table only knows a record's own fields, so the rancher's columns are named by their numbers.
live columns = [
  data_table.column("tag", "Tag", also_shows: ["cells"]),
  data_table.column("pen", "Ends in", filter: true),
] + detail_columns()

fn detail_columns() -> List<data_table.Column> {
  var details = List<data_table.Column>()
  for at, heading in day.cattle.columns {
    if at != day.cattle.tag_column {
      details.push(data_table.column("{at}", heading, has_data: false))
    }
  }

  details
}

pub view HerdTable() {
  var correcting: Int? = none

  // New columns start the table over, but not the dialog.
  <Animals key={day.cattle.columns} on.open={@correcting = value}/>
  if @correcting is some(position) {
    <AnimalDialog key={position} position={position} on.close={@correcting = none}/>
  }
}

view Animals(on.open: Int) {
  live rows = List.filled_by(day.cattle.animals.size, at => row_at(at))
  live table = data_table.table(@rows, row => "{row.position}", @columns)

  <section class="herd">
    <p class="muted">
      "Look up where an animal ends, or choose its tag to fill in a missing detail."
    </p>
    <DataTable table={@table} label="Animals">
      view cell(row, field) {
        match field {
          "tag" => <button class="link" on.click={on.open(row.position)}>{row.tag}</button>
          "pen" => <b>{row.pen}</b>
          else => if field.to_int() is some(at) { {row.cells.get(at) else ""} }
        }
      }
    </DataTable>
  </section>
}

// A row that the reader refuses would take the whole herd with it.
fn correction_problem(headings: [Text], cells: List<Text>) -> Text? {
  _ = herd_list.read(herd_list.write(headings, [cells])) catch e {
    kind = if e is :totals(_) { "a row of totals" } else { "a line of headings" }
    return "That reads as {kind}, and not as an animal."
  }

  none
}

// `position` is the animal's place in the list as it is when this opens.
view AnimalDialog(position: Int, on.close) {
  var columns = copy day.cattle.columns
  var animal = copy day.cattle.animals[position]
  var cells = copy day.cattle.animals[position].cells
  live stops = route_of(day.branches, @animal).path.map(id => day.branch_name(id))
  live problem = correction_problem(@columns, @cells)

  fn save() {
    var rows = day.cattle.animals.map(it => copy it.cells)
    rows[position] = @cells
    text = herd_list.write(@columns, rows)
    if @cells != @animal.cells {
      day.change("Corrected {@animal.tag}", it => it.herd_list = copy text)
    }
  }

  <FormDialog
    title="Tag {@animal.tag}"
    topic={:animal}
    problem={@problem}
    on.save={save()}
    on.close={on.close()}
  >
    <p class="route muted">
      {(["Whole herd"] + @stops + [day.pen_name(route.pen_for(day.branches, @animal))]).join(" → ")}
    </p>
    <div class="cells">
      for at, column in @columns key at {
        <label>{column} <input value={edit @cells[at]}/></label>
      }
    </div>
  </FormDialog>
}
