// Reads a CSV file that a person keeps in a spreadsheet, and says where any mistake is.
import csv
import ./clock { Minutes }

pub data Mistake { file: Text, line: Int?, message: Text }

Mistake is Shown {
  fn text(self) -> Text {
    if @line is some(line) { "{@file}, line {line}: {@message}" } else { "{@file}: {@message}" }
  }
}

// A file, and the row of it that's being read.
pub type Sheet { file: Str, reader: csv.Reader }

// Headings may be in any order and either case, with spaces for underscores. Others are ignored.
pub fn Sheet.open(file: Str, text: Str, columns: [Str]) -> Sheet {
  var reader = csv.named_reader(text, csv.guess_separator(text)) catch e { fail not_csv(file, e) }
  reader.rename_columns(name => name.trim().lower_ascii().replace(" ", "_")) catch e {
    fail not_csv(file, e)
  }

  for column in columns {
    if not reader.names.any(name => name == column) {
      fail Mistake { file, line: none, message: "there's no column called {column}" }
    }
  }

  Sheet { file, reader }
}

fn not_csv(file: Str, error: csv.ParseError) -> Mistake {
  Mistake { file, line: error.line, message: "{error.kind.message()}" }
}

// Moves to the next row that has something in it. Returns false at the end of the file.
pub fn Sheet.next_row(edit self) -> Bool {
  loop {
    has_row = @reader.next() catch e { fail not_csv(@file, e) }
    if not has_row { return false }
    if @reader.row.any(cell => not cell.is_blank()) { return true }
  }
}

pub fn Sheet.mistake(self, message: Str) -> Mistake {
  Mistake { file: @file, line: @reader.line, message }
}

pub fn Sheet.wrong_cell(self, column: Str, expected: Str) -> Mistake {
  @mistake("{column} should be {expected}, not \"{@cell(column)}\"")
}

pub fn Sheet.cell(self, column: Str) -> Str {
  cell = @reader.get(column) else panic("every column that's read is listed in Sheet.open")
  cell.trim()
}

pub fn Sheet.number(self, column: Str, low: Int, high: Int) -> Int {
  claim if succeeds { low <= result <= high }

  if @cell(column).to_int() is some(number) and low <= number <= high { return number }
  fail @wrong_cell(column, "a whole number from {low} to {high}")
}

pub fn Sheet.time(self, column: Str) -> Minutes {
  clock.parse_time(@cell(column)) else fail @wrong_cell(column, "a time such as 7:30")
}

pub fn Sheet.length(self, column: Str) -> Minutes {
  if clock.parse_length(@cell(column)) is some(minutes) and minutes > 0 { return minutes }
  fail @wrong_cell(column, "hours and minutes, such as 6:30")
}
