// Reads a herd list, as it's pasted from a spreadsheet or typed with commas.
import csv
import unicode
import ./herd { Animal, Detail, Herd, WrappedRow, key_of }

pub type ListError =
  | empty
  | no_headings
  | more_headings(line: Int)
  | bad_quotes(line: Int)
  | too_many_cells(line: Int)
  | totals(line: Int)
  | commas_among_tabs(line: Int)

pub fn ListError.message(self) -> Text {
  match self {
    :empty => "The list needs a line of headings, and then a line for each animal."
    :no_headings =>
      "The first line looks like an animal. Begin with headings, and call the column of tags Tag."
    :more_headings(line) => "Line {line} looks like headings, which go on the first line only."
    :bad_quotes(line) => "Line {line} can't be read. Look for a stray quotation mark, or put a wrapped note on one line."
    :too_many_cells(line) =>
      "Line {line} has more cells than there are headings. Look for a stray comma."
    :totals(line) => "Line {line} is a row of totals, and not an animal. Remove it."
    :commas_among_tabs(line) => "Line {line} has commas, but the list has tabs. Put tabs between its cells, as by copying another line."
  }
}

// The likeliest headings come first.
const tag_headings =
  numbered(["tag", "eartag", "animaltag"]) + ["visualid", "vid", "animalid", "id"]

const mother_words: List<Text> = ["dam", "dams", "mother", "mothers", "mom", "mama"]

const mother_headings =
  numbered(mother_words.flat_map(word => ["{word}tag", "{word}eartag"])) + numbered(mother_words)

fn numbered(headings: [Text]) -> List<Text> {
  ["", "no", "num", "number", "id"].flat_map(ending => headings.map(it => "{it}{ending}"))
}

// Every line under the headings that says anything becomes an animal or is in one of the herd's
// `wrapped_rows`, or else the whole list is refused.
pub fn read(text: Str) -> Herd fails ListError {
  claim if succeeds { result.has_one_unit_a_column() }

  // A spreadsheet pastes tabs, whatever commas its cells may have.
  separator: csv.Separator = if text.cut('\n').0.has('\t') {
    '\t'
  } else {
    csv.guess_separator(text)
  }

  var herd = herd_of(read_rows(text, separator), separator)
  herd.set_kilograms_aside()
  herd
}

fn herd_of(rows: [Row], separator: csv.Separator) -> Herd fails ListError {
  // Each row under the headings is one animal, in the same order.
  claim if succeeds {
    result.animals.size == rows.size - 1 and every at, animal in result.animals {
      animal.cells.size == result.columns.size and has_cells_of(animal, rows[at + 1])
    }
  }

  // A rule about a column sees the animal's own cell under that heading.
  claim if succeeds {
    every animal in result.animals {
      every at, column in result.columns {
        animal.details.get(key_of(column)) == Detail.of(animal.cells[at])
      }
    }
  }

  // No animal goes by the cell that names its mother.
  claim if succeeds { result.mother_column != result.tag_column }

  if rows.size < 2 { fail ListError.empty }

  columns = name_columns(rows[0].cells)
  (tags, mothers) = (find_column(columns, tag_headings), find_column(columns, mother_headings))
  if tags is none
      and (looks_like_tag(columns[0]) or (mothers is none and columns.any(is_bare_tag))) {
    fail ListError.no_headings
  }

  tag_column: Size = tags else if mothers == 0 and columns.size > 1 { 1 } else { 0 }
  if rows[1..].first_where(row => is_heading_row(row, rows[0], tags)) is some(row) {
    fail ListError.more_headings(row.line)
  }

  var herd = Herd {
    columns,
    tag_column,
    mother_column: if mothers == tag_column { none } else { mothers },
    wrapped_rows: wrapped_among(rows),
  }

  keys = columns.map(column => key_of(column))
  for row in rows[1..] {
    refuse_if_odd(row, keys.size, separator)
    herd.animals.push(read_animal(row, keys, herd.tag_column))
  }

  herd
}

// The headings count too, since a stray mark there takes in the lines below just the same.
fn wrapped_among(rows: [Row]) -> List<WrappedRow> {
  var wrapped = List<WrappedRow>()
  for at, row in rows {
    if row.last_line == row.line { continue }
    wrapped.push(WrappedRow { first: row.line, last: row.last_line, is_headings: at == 0 })
  }

  wrapped
}

// Returns why the list is refused, if it is.
pub fn problem_with(text: Str) -> Text? {
  _ = read(text) catch e { return e.message() }
  none
}

// A row begins on `line`, and goes on to `last_line` if a cell in it is wrapped.
type Row { line: Int, last_line: Int, cells: List<Text> }

// No cell is lost, made up or put under another heading.
spec fn has_cells_of(animal: Animal, row: Row) -> Bool {
  every at in 0..max(animal.cells.size, row.cells.size) {
    (animal.cells.get(at) else "") == (row.cells.get(at) else "")
  }
}

fn read_rows(text: Str, separator: csv.Separator) -> List<Row> fails ListError {
  // An old Mac ends its lines in CR, which the reader wouldn't count as lines inside a cell.
  plain: Text = if text.has('\n') { text } else { text.replace("\r", "\n") }
  repaired =
    csv.repair(plain, separator, csv.Leniency { quotes: :allow_stray, trim_around_quotes: true })
  var reader = csv.reader(repaired, separator), rows = List<Row>()
  while (reader.next() catch e { fail ListError.bad_quotes(e.line) }) {
    width = rows.first()?.cells.size else reader.row.size
    if may_have_run_together(reader.row, separator, width) {
      fail ListError.bad_quotes(reader.line)
    }

    cells = reader.row.map(cell => Text(unicode.trim(cell)))
    last_line = reader.line + reader.row.sum(cell => cell.bytes.count(byte => byte == '\n'))
    if cells.any(cell => not cell.is_empty()) {
      rows.push(Row { line: reader.line, last_line, cells })
    }
  }

  rows
}

// Two stray quotation marks make one cell of all that's between them, even of other animals' lines.
// So a row may only go on past a line's end if it looks just like one with a wrapped note.
fn may_have_run_together(row: [Text], separator: csv.Separator, width: Size) -> Bool {
  if row.any(cell => was_ditto_mark(cell, separator)) { return true }
  row.any(cell => is_wrapped(cell) and (cell.has(separator) or row.size != width or width == 1))
}

fn is_wrapped(cell: Str) -> Bool { cell.has('\n') or cell.has('\r') }

// A quotation mark that's alone in its cell is read as opening one, which starts where it ended.
fn was_ditto_mark(cell: Str, separator: csv.Separator) -> Bool {
  first =
    cell.bytes.first_where(byte => byte == separator or byte is not ' ' | '\t') else return false
  first == separator or first is '\n' | '\r'
}

// Rules find a column by its heading, so each needs one of its own.
fn name_columns(headings: [Text]) -> List<Text> {
  claim every at, name in result {
    every earlier in 0..at { key_of(result[earlier]) != key_of(name) }
  }

  var names = List<Text>(), keys = Set<Text>()
  for at, heading in headings {
    invariant every it in names { keys.has(key_of(it)) }

    var name: Text = if heading.is_empty() { stand_in_heading(at) } else { heading }
    while not keys.add(key_of(name)) { name += " again" }
    names.push(name)
  }

  names
}

fn stand_in_heading(at: Size) -> Text { "Column {at + 1}" }

// A list that has been written back has a stand-in, with its digit, where a heading was blank.
fn looks_like_tag(first_heading: Str) -> Bool {
  first_heading != stand_in_heading(0) and has_digit(first_heading)
}

// That's "601" or "B12", but not a heading such as "205 day weight".
fn is_bare_tag(cell: Str) -> Bool { has_digit(cell) and not cell.has(' ') }

fn has_digit(cell: Str) -> Bool { cell.bytes.any(byte => byte.is_digit()) }

// A second sheet's headings have "Tag" where a tag should be. If the `top` row has no heading for
// tags, it may be a title, and then "Tag" is under that or under one of the blanks beside it.
fn is_heading_row(row: Row, top: Row, tag_column: Size?) -> Bool {
  at = find_column(row.cells, tag_headings) else return false
  if has_digit(row.cells[at]) { return false }
  if tag_column is none { at == 0 or (top.cells.get(at) else "") == "" } else { at == tag_column }
}

// Only letters are compared, so that "Ear tag #" is found.
fn find_column(columns: [Text], wanted: [Text]) -> Size? {
  letters =
    columns.map(column => key_of(column).bytes.filter(byte => byte is 'a'..='z').utf8_lossy())
  wanted.filter_map(heading => letters.find(heading)).first()
}

fn refuse_if_odd(row: Row, width: Size, separator: csv.Separator) fails ListError {
  if row.cells.first_where(cell => not cell.is_empty()) is some(first) and says_total(first) {
    fail ListError.totals(row.line)
  }

  if separator == '\t'
      and width > 1
      and row.cells is [only]
      and only.has(',')
      and not only.has('\t') {
    fail ListError.commas_among_tabs(row.line)
  }

  // An extra cell usually means that the others have slid under the wrong headings. Among commas
  // even a blank one may, since an unquoted 1,250 is two cells.
  if row.cells.size > width
      and (separator == ',' or row.cells[width..].any(cell => not cell.is_empty())) {
    fail ListError.too_many_cells(row.line)
  }
}

fn says_total(cell: Str) -> Bool {
  key_of(cell.strip_suffix(":") else cell) is "total" | "totals"
}

fn read_animal(row: Row, keys: [Text], tag_column: Size) -> Animal {
  proved require every at in keys.size..row.cells.size { row.cells[at] == "" }
  proved require every at, key in keys {
    every earlier in 0..at { keys[earlier] != key }
  }

  claim every at, key in keys { result.details.get(key) == Detail.of(result.cells[at]) }
  claim result.cells.size == keys.size and has_cells_of(result, row)

  cells = List.filled_by(keys.size, at => Text(row.cells.get(at) else ""))
  var details = Map<Text, Detail>()
  for at, key in keys { details[key] = Detail.of(cells[at]) }
  tag = if cells[tag_column].is_empty() { "untagged (line {row.line})" } else { cells[tag_column] }

  Animal { tag, cells, details }
}

// Writes a list that `read` takes back. Tabs keep it fit to paste into a spreadsheet too.
pub fn write(columns: [Text], rows: [List<Text>]) -> Text {
  var writer = csv.Writer.for_programs('\t', line_ending: :lf)

  // `read` has to guess the separator unless the very first line has a tab.
  if columns.size < 2 or is_wrapped(columns[0]) { writer.write_row(["", ""]) }
  writer.write_row(columns.map(heading => tidied(heading, columns.size)))
  for row in rows {
    // A line with nothing on it would be skipped, and its animal lost.
    if row.all(cell => key_of(cell).is_empty()) {
      writer.write_row(["?"])
    } else {
      writer.write_row(row.map(cell => tidied(cell, columns.size)))
    }
  }

  writer.take_text()
}

// Removes the white space that `read` would take for a sign of stray quotation marks.
fn tidied(cell: Str, width: Size) -> Text {
  trimmed = unicode.trim(cell)
  if width == 1 { return trimmed.replace("\r", " ").replace("\n", " ") }
  if is_wrapped(trimmed) { trimmed.replace("\t", " ") } else { trimmed }
}
