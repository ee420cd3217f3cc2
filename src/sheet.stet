// Reads a CSV file that a person keeps in a spreadsheet, and says where any mistake is.
import csv
import unicode
import ./clock { Minutes }

pub data Mistake { file: Text, line: Int?, message: Text }

Mistake is Shown {
  fn text(self) -> Text {
    if @line is some(line) { "{@file}, line {line}: {@message}" } else { "{@file}: {@message}" }
  }
}

// A file, and the row of it that's being read.
pub type Sheet { file: Str, reader: csv.Reader, headings: List<Text> = [] }

const separators: List<csv.Separator> = [',', ';', '\t', '|']

// Headings may be in any order and either case, with spaces or hyphens for underscores. Others are
// ignored.
pub fn Sheet.open(file: Str, text: Str, columns: [Str], optional: [Str] = []) -> Sheet {
  separator = separators.max_by(each => count_columns(file, text, each, columns))
    else panic("there are separators")
  sheet = read_headings(file, text, separator)
  for column in columns + optional {
    count = sheet.headings.count(heading => heading == column)
    if count > 1 { fail sheet.mistake("two columns are called {column}") }
    if count == 0 and columns.has(column) {
      fail Mistake { file, line: none, message: "there's no column called {column}" }
    }
  }

  sheet
}

pub fn Sheet.has_column(self, column: Str) -> Bool { @headings.any(heading => heading == column) }

// Returns how many of `columns` the file has, if this is its separator.
fn count_columns(file: Str, text: Str, separator: csv.Separator, columns: [Str]) -> Size {
  sheet = read_headings(file, text, separator) catch _ { return 0 }
  columns.count(column => sheet.has_column(column))
}

fn read_headings(file: Str, text: Str, separator: csv.Separator) -> Sheet {
  var sheet = Sheet { file, reader: csv.reader(text, separator) }
  if sheet.skip_to_content() {
    sheet.headings =
      sheet.reader.row.map(cell => unicode.words(cell).join("_").replace("-", "_").lower_ascii())
  }

  sheet
}

fn Sheet.not_csv(self, kind: csv.ErrorKind) -> Mistake { @mistake("{kind.message()}") }

// Moves to the next row that has something in it. Returns false at the end of the file.
pub fn Sheet.next_row(edit self) -> Bool {
  if not @skip_to_content() { return false }
  if @reader.row.size != @headings.size { fail @not_csv(:wrong_cell_count) }
  true
}

fn Sheet.skip_to_content(edit self) -> Bool {
  loop {
    has_row = @reader.next() catch e {
      fail Mistake { file: @file, line: e.line, message: "{e.kind.message()}" }
    }

    if not has_row { return false }
    if @reader.row.any(cell => not cell.is_blank()) { return true }
  }
}

pub fn Sheet.mistake(self, message: Str) -> Mistake {
  Mistake { file: @file, line: @reader.line, message }
}

pub fn Sheet.wrong_cell(self, column: Str, expected: Str) -> Mistake {
  @mistake("{column} should be {expected}, not \"{@cell(column)}\"")
}

pub fn Sheet.cell(self, column: Str) -> Str {
  at = @headings.find_where(heading => heading == column)
    else panic("every column that's read is listed in Sheet.open")
  unicode.trim(@reader.row[at])
}

pub fn Sheet.number(self, column: Str, low: Int, high: Int) -> Int {
  claim if succeeds { low <= result <= high }

  if @cell(column).to_int() is some(number) and low <= number <= high { return number }
  fail @wrong_cell(column, "a whole number from {low} to {high}")
}

pub fn Sheet.time(self, column: Str) -> Minutes {
  clock.parse_time(@cell(column)) else fail @wrong_cell(column, "a time such as 7:30")
}

pub fn Sheet.length(self, column: Str) -> Minutes {
  if clock.parse_length(@cell(column)) is some(minutes) and minutes > 0 { return minutes }
  fail @wrong_cell(column, "hours and minutes, such as 6:30")
}
