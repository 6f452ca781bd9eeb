test "a list may have commas, tabs or semicolons" {
  herd = read(
    "Sex,Ear Tag #,Dam ID\r\nsteer, 601 ,14\r\n\r\n,,\r\ncow,14".replace(",", each(",", "\t", ";"))
  )
  expect herd.animals.map(animal => animal.tag) == ["601", "14"]
  expect herd.mother_column == 2
  expect herd.animals[1].cells == ["cow", "14", ""]
}

test "an animal with no tag is kept" {
  expect read("Tag,Sex\n1,steer\n\n,heifer").animals[1].tag == "untagged (line 4)"
}

test "blank and repeated headings get names of their own" {
  expect read("Tag,,Weight,weight\n1,a,2,3").columns
    == ["Tag", "Column 2", "Weight", "weight again"]
}

test "a list that would be misread is refused" {
  expect read(each("", "Tag,Sex")) fails ListError.empty
  expect read("601,steer\n602,heifer") fails ListError.no_headings
  expect read("Tag,Weight\n1,540\n2,1,250") fails ListError.too_many_cells(3)
  expect read("Tag,Note\n1,\"lame\n2,thin") fails ListError.bad_quotes(_)
}

test "any text is either refused, or gives each animal a cell for each column" (text: Text) {
  herd = read("Tag,Sex\n{text}") catch _ { return }
  expect herd.animals.all(animal => animal.cells.size == herd.columns.size)
}

test "a list that's written reads back" {
  note = each("", "thin, lame; old", "6\" horn", "\"Red\" cow", "a\tb", "two\nlines", "a, \"b\"")
  rows: List<List<Text>> = [["1", note], ["", "x"]]
  expect read(write(["Tag", "Note, if any"], rows)).animals.map(it => copy it.cells) == rows
}

test "clearing an animal's cells doesn't drop it from the herd" {
  expect read(write(["Tag", "Sex"], [["", " "]])).animals.size == 1
}

test "quotation marks that would run two animals or two cells together are refused" {
  rows = each(
    "1,\"\n2,\"",
    "1,\",\",bred",
    "1,\"lame\n2,thin\n3,horn 6\"",
    "1,,,\"lame\n2\",,,",
    "\"\n\"",
  )
  list = "Tag,Note,Sex,Preg\n{rows}\n9,thin".replace(",", each(",", "\t", ";"))
  expect read(list.replace("\n", each("\n", "\r\n", "\r"))) fails ListError.bad_quotes(2)
  expect read("Tag\n\"1\n2\"\n3") fails ListError.bad_quotes(2)
}

test "a heading or a note that's wrapped in its cell is still one cell" {
  herd = read("\"Ear\ntag\"\tNote\n1\t\"thin, lame\r\nold\"\n2\t")
  expect herd.animals.map(it => copy it.cells) == [["1", "thin, lame\r\nold"], ["2", ""]]
}

// Cells are drawn from the marks that mean something to a reader of lists.
table Piece | text: Str {
  word      | "red"
  quote     | "\""
  inches    | "6\""
  space     | " "
  comma     | ","
  semicolon | ";"
  bar       | "|"
  hash      | "#"
  backslash | "\\"
  tab       | "\t"
  new_line  | "\n"
}

table Between | text: Str {
  commas      | ","
  tabs        | "\t"
  semicolons  | ";"
}

type Cell = List<Piece> where it.size <= 3
type Rows = List<(Cell, Cell)> where 1 <= it.size <= 5

fn text_of(cell: Cell) -> Text { cell.map(piece => piece.text).join("") }
fn in_quotes(cell: Str) -> Text { "\"{cell.replace("\"", "\"\"")}\"" }

// Types each row on one line with no quoting, with its tag between two other cells.
fn expect_an_animal_a_line(rows: [(Text, Text)], between: Between) {
  var typed = List<List<Text>>()
  for tag, (left, right) in rows {
    cells: List<Text> = [left, "{tag}", right]
    typed.push(cells.map(cell => cell.replace(between.text, "").replace("\n", "")))
  }

  lines = typed.map(row => row.join(between.text)).join("\n")
  opens_quote = typed.any(row => row.any(cell => cell.trim().starts_with("\"")))
  herd = read("{["Brand", "Tag", "Note"].join(between.text)}\n{lines}") catch _ {
    expect opens_quote
    return
  }

  expect herd.animals.size == rows.size
  if not opens_quote {
    expect herd.animals.map(it => copy it.cells) == typed.map(row => row.map(it => Text(it.trim())))
  }
}

test "each typed line is one animal, unless a quotation mark gets the list refused" (
  rows: Rows,
  between: Between,
) {
  expect_an_animal_a_line(rows.map(it => (text_of(it.0), text_of(it.1))), between)
}

test "no way of putting quotation marks in two rows loses one" {
  marks: List<Text> = ["", "\"", "\"\"", "\"red", "6\"", " \" "]
  rows = marks.flat_map(left => marks.map(right => (copy left, copy right)))
  between = each(Between.commas, :tabs)
  for first in rows {
    for second in rows { expect_an_animal_a_line([first, second], between) }
  }
}

test "each row of a spreadsheet is one animal with its own cells, or the list is refused" (
  rows: Rows,
  between: Between,
) {
  cells: List<List<Text>> = rows.map(it => [text_of(it.0), "7", text_of(it.1)])
  lines = cells.map(row => row.map(it => in_quotes(it)).join(between.text)).join("\r\n")
  herd = read("{["Brand", "Tag", "Note"].join(between.text)}\r\n{lines}") catch _ {
    // Only a cell that stray marks could also have made is a reason to refuse.
    expect cells.flat_map(row => row).any(cell => {
      bare = cell.replace(between.text, "¦").replace(" ", "").replace("\t", "")
      bare.starts_with("¦") or bare.starts_with("\n") or (bare.contains("¦") and bare.has('\n'))
    })

    return
  }

  expect herd.animals.map(it => copy it.cells) == cells.map(row => row.map(it => Text(it.trim())))
}

fn rewritten(herd: Herd) -> Herd {
  read(write(herd.columns, herd.animals.map(it => copy it.cells)))
}

test "a list of one column, or with no first heading, outlasts a correction" {
  herd = read(each("Tag\n\"1,2\"\n\"3;4\"", "\"Tag; old\"\n1", ",Sex\n1,steer"))
  expect rewritten(herd) == herd
  expect read(write(["Tag"], [[","], ["1\n2"]])).animals.map(it => it.tag) == [",", "1 2"]
}

test "a cell that would look like stray quotation marks is tidied as it's written" {
  herd = read(write(["Tag", "Note"], [["1", "\tthin"], ["2", "thin\tlame\nold"]]))
  expect herd.animals.map(it => copy it.cells[1]) == ["thin", "thin lame\nold"]
}

test "whatever is typed in a correction, the list is still read, with every animal" (
  headings: (Cell, Cell),
  rows: Rows,
  is_one_column: Bool,
) {
  top = [headings.0, headings.1].map(it => in_quotes(text_of(it)))
  columns = read("{if is_one_column { top[0] } else { top.join(",") }}\n1").columns catch _ {
    return
  }

  cells: List<List<Text>> =
    rows.map(it => List.filled_by(columns.size, at => text_of(if at == 0 { it.0 } else { it.1 })))
  herd = read(write(columns, cells))
  expect herd.columns.size == columns.size and herd.animals.size == rows.size
  for at, row in cells {
    if row.all(cell => cell.is_blank()) { continue }
    for column, cell in row {
      expect herd.animals[at].cells[column].words().list() == cell.words().list()
    }
  }
}

test "calves aren't listed by their mothers' tags" {
  expect read("Dam,Calf,Sex\n14,601,steer").animals[0].tag == "601"
}

test "an ear tag's number isn't passed over for a row's, and Mother ID ties the pairs" {
  herd = read("ID,Ear Tag No,Mother ID\n1,601,14")
  expect (herd.tag_column, herd.mother_column) == (1, some(2))
}

test "the tags and the mothers are found, however their headings end" {
  ending = each("", " #", " No.", " Num", " Number", " ID")
  tag = each("Tag", "Ear tag", "Animal tag")
  mother = each("Dam", "Mother", "Dam tag", "Dam's tag", "Mother's ear tag")
  herd = read("{mother}{ending},ID,{tag}{ending}\n14,1,601")
  expect (herd.tag_column, herd.mother_column) == (2, some(0))
}

test "a column of mothers' tags is preferred to one of their names" {
  expect read("Tag,Dam,Dam tag\n601,Blackcap,14").mother_column == 2
}

test "a list with no headings doesn't lose its first animal, if the tags come second" {
  expect read("steer,601\nheifer,602") fails ListError.no_headings
}

test "headings under a title, or over a second sheet, aren't counted as an animal" {
  expect read("Fall herd\t\nTag\tSex\n1\tsteer") fails _
  expect read("Tag,Cull\n14,x\n\nTag,Dam\n601,14") fails _
}

type Layout = plain | headless | titled | two_sheets

test "whichever column is first, a sheet is read with its true head count or refused" {
  sheet: List<List<Text>> = [
    [each("Tag", "Ear tag #"), "Sex", "Note"],
    [each("601", "B12"), "steer", each("", "lame")],
    ["602", "heifer", "tag"],
  ]

  first = each(0..3)
  rows = sheet.map(row => (row[first..] + row[..first]).join("\t"))
  layout = each(Layout.plain, :headless, :titled, :two_sheets)
  pasted: List<Text> = match layout {
    :plain => rows
    :headless => rows[1..]
    :titled => ["Fall herd\t\t"] + rows
    :two_sheets => [rows[0], rows[1], "", rows[0], rows[2]]
  }

  herd = read(pasted.join("\n")) catch _ {
    expect layout != :plain
    return
  }

  expect herd.animals.size == 2
}

test "tags that begin with ID, and headings with digits, aren't mistaken for each other" {
  list = each("Tag,Sex\nID-42,steer", "Calf,205 day weight,State\n1,540,ID", "Cow,2026,Dam\n1,x,")
  expect read(list).animals.size == 1
}

test "a row of totals isn't counted as an animal" {
  expect problem_with("Tag,Weight\n1,450\n2,620\nTotal,1070")
    == "Line 4 is a row of totals, and not an animal. Remove it."
}

test "an unquoted 1,250 doesn't slide into the next column when the row has a blank to spare" {
  expect read("Tag,Weight,Dam\n1,1,250,\n601,450,1") fails ListError.too_many_cells(2)
  expect read("Tag,Weight,Dam\n1,\"1,250\",\n601,450,1").animals.size == 2
}

test "a row that's typed with commas into a list with tabs doesn't become a tag" {
  expect problem_with("Tag\tWeight\n1\t450\n2,620")
    == "Line 3 has commas, but the list has tabs. Put tabs between its cells, as by copying another line."
  expect read("Tag\tWeight\n1\t1,250\t\t\n2").animals.size == 2
}

// A bar stands for the list's separator, and `odd_among` has the separators that make the row odd.
table Shape   | text: Str         | odd_among: Str {
  whole       | "1|450|thin"      | ""
  short       | "2"               | ""
  empty       | "||||"            | ""
  quoted      | "3|\"1,250\"|"    | ""
  noted       | "4||total"        | ""
  named       | "Total Impact|9|" | ""
  spare_blank | "5|1|250|"        | ","
  spare_cell  | "6|1|250|thin"    | ",;\t"
  typed       | "7,620"           | "\t"
  total       | "Total|1070|"     | ",;\t"
  totals      | "| TOTALS: |1070" | ",;\t"
  alone       | "total :"         | ",;\t"
}

type Shapes = List<Shape> where it.size <= 5

test "a list is refused at its first odd row, and otherwise each filled row is an animal" (
  shapes: Shapes,
  between: Between,
) {
  rows = shapes.map(it => it.text).join("\n")
  list = "Tag|Weight|Note\n{"9|400|\n".repeat(5)}{rows}".replace("|", between.text)
  if shapes.find_where(it => it.odd_among.contains(between.text)) is some(at) {
    expect problem_with(list) is some(why) and why.starts_with("Line {at + 7} ")
  } else {
    expect read(list).animals.size == 5 + shapes.count(it => it != :empty)
  }
}

test "a column may be headed Total" { expect read("Total,Tag\n1070,1").animals.size == 1 }

// Each # stands for the line's own number, and a bar for the separator.
table Scrawl | text: Str {
  blank      | ""
  tag        | "#"
  whole      | "#|lame"
  opens_note | "#|\"Big"
  closes     | "#\""
  opens_tag  | "\"#"
  closes_tag | "#\"|thin"
  reopens    | "#\"|\"Red"
  lone_mark  | "\""
}

test "every line that says anything is an animal or in a wrapped row, or the list is refused" {
  (between, line_end) = (each(",", "\t"), each("\n", "\r\n", "\r"))
  headings = each("Tag|Note", "Tag|\"Note")
  threes =
    Scrawl.all.flat_map(a => Scrawl.all.flat_map(b => Scrawl.all.map(c => [a, b, c, Scrawl.whole])))
  for scrawls in threes {
    rows = List.filled_by(4, at => scrawls[at].text.replace("#", "{at + 2}"))
    herd = read("{headings}{line_end}{rows.join(line_end)}".replace("|", between)) catch _ {
      continue
    }

    // The lines that are in no wrapped row are the other animals.
    alone = [2, 3, 4, 5].filter(line => {
      scrawls[line - 2] != :blank and not herd.wrapped_rows.any(it => it.first <= line <= it.last)
    })

    expect alone.all(line => herd.animals.any(it => it.tag.contains("{line}")))
    expect herd.animals.size == alone.size + herd.wrapped_rows.count(it => not it.is_headings)
  }
}
