fn read_starts(text: Str, columns: [Str] = ["first_bell"]) -> List<Int> {
  var sheet = Sheet.open("a.csv", text, columns), starts = List<Int>()
  while sheet.next_row() { starts.push(sheet.time("first_bell")) }
  starts
}

fn mistake_in(text: Str) -> Text {
  _ = read_starts(text) catch mistake { return "{mistake}" }
  "no mistake"
}

test "reads a file as a spreadsheet saves it" {
  expect read_starts("\u{feff}Notes, First Bell\r\n\"a, b\", 7:30 \r\n,\r\n,8:00\r\n") == [450, 480]
  expect read_starts("notes;first_bell\nx;7:30\n") == [450]
}

test "other columns may share a heading, or hold another separator" {
  text = each(
    "Notes,first_bell,Notes\na,7:30,b\n",
    "Notes,first_bell,notes\na,7:30,b\n",
    "first_bell,stops; in; order\n7:30,Elm; Oak; Ash\n",
  )

  expect read_starts(text) == [450]
}

// A heading and a cell. There are few enough of these that a drawn list often repeats one.
table Other  | heading: Str | cell: Str {
  blank      | ""           | ""
  notes      | "Notes"      | "a \"b\"\nc"
  spaced     | " notes"     | "8:00"
  commas     | "a, b, c, d" | "1, 2, 3, 4"
  semicolons | "a; b; c; d" | "1; 2; 3; 4"
  tabs       | "a\tb\tc\td" | "1\t2\t3\t4"
  bars       | "a|b|c|d"    | "1|2|3|4"
}

// Each of a district's files needs at least this many.
const three_columns: [Str] = ["school", "level", "first_bell"]

test "other columns make no difference" (before: List<Other>, after: List<Other>, text: Text) {
  var out = csv.Writer.for_programs(each(',', ';', '\t', '|'))
  headings = before.map(other => other.heading)
    + ["School", "Level", "First Bell"]
    + after.map(other => other.heading)
  out.write_row(headings.map(heading => "{heading}") + ["x{text}"])
  for start in ["7:30", "8:05"] {
    cells =
      before.map(other => other.cell) + ["Oak", "high", start] + after.map(other => other.cell)
    out.write_row(cells.map(cell => "{cell}") + [text])
  }

  expect read_starts(out.take_text(), three_columns) == [450, 485]
}

test "another column's heading may mention one that's needed" {
  text = "School\tLevel\tFirst Bell\tx;first_bell\nOak\thigh\t7:30\t;first_bell\n"
  expect read_starts(text, three_columns) == [450]
}

test "refuses a column that's needed and is there twice" {
  expect mistake_in("first_bell,First Bell\n7:30,8:00\n")
    == "a.csv, line 1: two columns are called first_bell"
}

test "skips a blank row of any length, even above the headings" {
  expect read_starts(",,\nfirst_bell,notes\n  \n7:30,a\n,,,\n") == [450]
}

test "says where a mistake is" {
  expect mistake_in("") == "a.csv: there's no column called first_bell"
  expect mistake_in("first_bell\n7:30\n\nsoon\n")
    == "a.csv, line 4: first_bell should be a time such as 7:30, not \"soon\""
  expect mistake_in("first_bell,notes\n7:30,a,b\n").starts_with("a.csv, line 2: ")
  expect mistake_in("notes,first_bell\n7:30\n").starts_with("a.csv, line 2: ")
}
