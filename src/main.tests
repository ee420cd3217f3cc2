// How the command reads its options and files, and how it exits when something is wrong. The tests
// of what it prints are in scenes/.
import server/scenarios
import ./input { Files }
import ./samples { two_schools }
import ./scenes/command { linked_town, refusal, run_line, run_on_bytes, run_town, three_schools }
import ./scenes/recorded
import ./scenes/wording { cannot_start }

with scenarios

fn as_a_spreadsheet_saves(text: Str) -> Text {
  "\u{feff}{text.replace(",", ";").replace("\n", "\r\n")}\r\n"
}

test "a district with no possible plan exits with 1" {
  expect run_town(two_schools(), earliest_pickup: "8:15")
    == refusal(1, cannot_start("North High", "9:05", "8:15", "9:00"))
  expect run_town(linked_town(three_schools), "--show P1", earliest_pickup: "8:05")
    == refusal(1, cannot_start("Birch", "8:35", "8:05", "8:30"))
}

test "the earliest pickup has to be given, as a time" {
  outcome = run_line(two_schools(), each("town", "town --earliest-pickup dawn"))
  expect outcome.exit_code == 2 and outcome.stderr.contains("--earliest-pickup")
}

test "the limit on tiers is a whole number, and at least 1" {
  outcome = run_town(two_schools(), "--tiers {each("0", "-1", "two")}")
  expect outcome.exit_code == 2 and outcome.stdout == "" and outcome.stderr.contains("--tiers")
}

test "a file that's missing or mistaken exits with 2" {
  expect run_line(two_schools(), "city --earliest-pickup 6:30")
    == refusal(2, `"city/schools.csv": no such file or folder`)
  expect run_town(Files { ..two_schools(), routes: "route,school\n" })
    == refusal(2, "routes.csv: there's no column called period")
}

test "a mistake in a proposal exits with 2" {
  elm = "Elm,elementary,300,8:00,6:30,7:45,8:30"
  oak = "Oak,elementary,100,8:10,6:30,7:45,8:40"
  expect run_town(linked_town("{elm},7:50\n{oak},later", ["proposed_start"]))
    == refusal(2, `schools.csv, line 3: proposed_start should be a time such as 7:30, not "later"`)
  expect run_town(linked_town("{elm},7:50,\n{oak},,", ["proposed_start", "proposed_start"]))
    == refusal(2, "schools.csv, line 1: two columns are called proposed_start")
}

test "a column that's there twice is named as the README spells it" {
  town = linked_town("Elm,elementary,300,8:00,6:30,7:45,8:30,campus,", ["tier_group", "Tier-Group"])
  expect run_town(town) == refusal(2, "schools.csv, line 1: two columns are called tier_group")
}

test "a hyphen in a heading counts as an underscore" {
  schools = """
    Elm,elementary,300,8:00,6:30,7:45,8:30,campus,7:52
    Oak,elementary,100,8:10,6:30,7:45,8:40,campus,7:52
    Abbey,other,50,8:20,6:30,8:20,8:20,exempt,
    Priory,other,40,8:25,6:30,8:25,8:25,Exempt,
    """
  town = linked_town(schools, ["tier_group", "proposed_start"])
  plain = run_town(town)
  expect plain.stdout.contains("\nOak           8:10  8:00 ")
  expect plain.stdout.contains("\nP1 ")

  headings = "school,level,students,start,Day-Length,earliest_start,latest_start"
  expect run_town(Files { ..town, schools: "{headings},tier-group,proposed-start\n{schools}" })
    == plain
}

test "reads files as a spreadsheet saves them" {
  town = linked_town("""
    Ash High,high,410,7:45:00 AM,6:30,7:30:00 AM,8:40:00 AM
    Birch,middle,230,8:00:00 AM,6:30,7:30:00 AM,8:30:00 AM
    Oak,elementary,100,8:05:00 AM,6:30,7:45:00 AM,8:40:00 AM
    """)
  saved = Files {
    schools: as_a_spreadsheet_saves(town.schools),
    routes: as_a_spreadsheet_saves(town.routes),
    travel: as_a_spreadsheet_saves(town.travel),
  }

  expect run_town(saved, "--high-school-start 8:15 --arrive-early 5 --plans 3")
    == recorded.from_a_spreadsheet.printed()
}

test "a damaged file gets a report or a reason" (position: u16, new_byte: u8?) {
  town = two_schools()
  var files = [town.schools, town.routes, town.travel].map(text => copy text.bytes)
  edit bytes = files[each(0..3)]
  index = Int(position) % bytes.size
  if new_byte is some(byte) { bytes[index] = byte } else { bytes.truncate(index) }

  outcome = run_on_bytes(files[0], files[1], files[2], "town --earliest-pickup 6:30")
  expect outcome.exit_code <= 2
  expect outcome.stdout.is_empty() == (outcome.exit_code != 0)
  expect outcome.stderr.is_empty() == (outcome.exit_code == 0)
}
