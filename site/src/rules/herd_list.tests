test "a list may have commas, tabs or semicolons" {
  herd = read(
    "Sex,Ear Tag #,Dam ID\r\nsteer, 601 ,14\r\n\r\n,,\r\ncow,14".replace(",", each(",", "\t", ";"))
  )
  expect herd.animals.map(animal => animal.tag) == ["601", "14"]
  expect herd.mother_column == 2
  expect herd.animals[1].cells == ["cow", "14", ""]
}

test "an animal with no tag is kept" {
  expect read("Tag,Sex\n1,steer\n\n,heifer").animals[1].tag == "untagged (line 4)"
}

test "blank and repeated headings get names of their own" {
  expect read("Tag,,Weight,weight\n1,a,2,3").columns
    == ["Tag", "Column 2", "Weight", "weight again"]
}

test "a list that would be misread is refused" {
  expect read(each("", "Tag,Sex")) fails ListError.empty
  expect read("601,steer\n602,heifer") fails ListError.no_headings
  expect read("Tag,Weight\n1,540\n2,1,250") fails ListError.too_many_cells(3)
  expect read("Tag,Note\n1,\"lame\n2,thin") fails ListError.bad_quotes(_)
}

test "any text is either refused, or gives each animal a cell for each column" (text: Text) {
  herd = read("Tag,Sex\n{text}") catch _ { return }
  expect herd.animals.all(animal => animal.cells.size == herd.columns.size)
}

test "a list that's written reads back" {
  note = each("", "thin, lame; old", "6\" horn", "\"Red\" cow", "a\tb", "two\nlines", "a, \"b\"")
  rows: List<List<Text>> = [["1", note], ["", "x"]]
  expect read(write(["Tag", "Note, if any"], rows)).animals.map(it => copy it.cells) == rows
}

test "clearing an animal's cells doesn't drop it from the herd" {
  expect read(write(["Tag", "Sex"], [["", " "]])).animals.size == 1
}
