// Times of day and lengths of time, both in whole minutes.
import unicode

pub const minutes_per_day = 24 * 60

// A length of time, or a time of day counted from midnight.
pub type Minutes = Int where 0 <= it <= minutes_per_day

// Reads "6:30". Spreadsheets add seconds to a time that they save, so "6:30:00" is accepted too.
pub fn parse_length(text: Str) -> Minutes? {
  parts = text.split(':').list()
  if parts.size != 2 and not (parts.size == 3 and parts[2] == "00") { return none }
  if parts[0].size > 2 or parts[1].size != 2 { return none }
  hours = try parts[0].parse_digits(10)
  minutes = try parts[1].parse_digits(10)
  if hours < 24 and minutes < 60 { Int(hours) * 60 + Int(minutes) } else { none }
}

// Reads "7:30", "14:05" or "2:05 PM".
pub fn parse_time(text: Str) -> Minutes? {
  lower = text.lower_ascii()
  if lower.strip_suffix("am") is some(digits) { return parse_half_day(digits) }
  if lower.strip_suffix("pm") is some(digits) { return 12 * 60 + try parse_half_day(digits) }
  parse_length(text)
}

// Returns the minutes since midnight or noon, which a 12-hour clock calls 12:00.
fn parse_half_day(text: Str) -> Minutes? {
  minutes = try parse_length(unicode.trim(text))
  if 1 <= minutes / 60 <= 12 { minutes % (12 * 60) } else { none }
}

// Writes a length of time, or a time on the 24-hour clock.
pub fn show(minutes: Int) -> Text {
  require minutes >= 0

  "{minutes / 60}:{(minutes % 60).zero_pad(2)}"
}

// A time that's given on the command line.
pub data TimeOfDay { minutes: Minutes }

pub TimeOfDay is Shown {
  fn text(self) -> Text { show(@minutes) }
}

pub TimeOfDay is FromText {
  misfit = "must be a time such as 7:30"
  fn read(text: Str) -> TimeOfDay? { TimeOfDay { minutes: try parse_time(text) } }
}

test "every time of day reads back as it was shown" {
  for time in 0..minutes_per_day { expect parse_time(show(time)) == time }
}

test "reads times as people and spreadsheets write them" {
  expect parse_time(each("7:05", "07:05", "7:05am", "7:05 AM", "7:05:00 AM")) == 425
  expect parse_time("2:05 pm") == 845
  expect parse_time("12:10 AM") == 10
  expect parse_time("12:10 PM") == 730
}

test "refuses what isn't a time" {
  text = each("", "7", "7:5", "7.30", "7:60", "24:00", "-7:30", "7:30:15", "13:00 pm", "0:30 am")
  expect parse_time(text) is none
}

expect parse_length("6:30 pm") is none
