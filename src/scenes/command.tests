// The tests in this folder, and in main.tests, run the real main on a simulated machine. These are
// the helpers that they share.
import server/scenarios { CommandResult, run_command }
import ../input { Files }
import ../main

// Runs a command line on a machine that has these files in the folder town.
pub fn run_line(files: Files, line: Str) -> CommandResult {
  run_on_bytes(files.schools.bytes, files.routes.bytes, files.travel.bytes, line)
}

pub fn run_on_bytes(schools: [u8], routes: [u8], travel: [u8], line: Str) -> CommandResult {
  var result = CommandResult {}
  scenarios.run(
    main.main,
    autostart: false,
    files: [
      ("town/schools.csv", schools),
      ("town/routes.csv", routes),
      ("town/travel.csv", travel),
    ],
    () => { result = run_command(line) },
  )
  result
}

pub fn run_town(files: Files, options: Str = "", earliest_pickup: Str = "6:30") -> CommandResult {
  run_line(files, "town --earliest-pickup {earliest_pickup} {options}")
}

// Returns the report's first paragraph.
pub fn opening(files: Files, options: Str = "") -> Text {
  run_town(files, options).stdout.cut_text("\n\n").0
}

// These lines, as they're written to standard error.
pub fn messages(lines: Str) -> Text { lines.lines().map(line => "bells: {line}\n").join("") }

pub fn refusal(exit_code: u8, lines: Str) -> CommandResult {
  CommandResult { exit_code, stderr: messages(lines) }
}

// Each text is a file's rows, without its headings. `more_columns` are for schools.csv.
pub fn town_of(schools: Str, routes: Str, travel: Str = "", more_columns: [Str] = []) -> Files {
  columns = "school,level,students,start,day_length,earliest_start,latest_start"
  Files {
    schools: "{columns}{more_columns.map(column => ",{column}").join("")}\n{schools}",
    routes: "route,school,period,minutes\n{routes}",
    travel: "from,to,minutes\n{travel}",
  }
}

// Each school has a route of 20 minutes each way, unless it's one of the `walkers`, and every drive
// from one school's route to another's takes 5.
pub fn linked_town(schools: Str, more_columns: [Str] = [], walkers: [Str] = []) -> Files {
  names = schools.lines().map(line => line.cut(',').0).filter(name => not walkers.has(name))
  var routes = List<Text>(), travel = List<Text>()
  for name in names {
    route = route_of(name)
    routes += ["{route}-am,{name},morning,20", "{route}-pm,{name},afternoon,20"]
    for other in names {
      if other != name { travel += ["{other},{route}-am,5", "{route}-pm,{other},5"] }
    }
  }

  town_of(schools, routes.join("\n"), travel.join("\n"), more_columns)
}

// In a linked town, Ash High's routes are ash-am and ash-pm.
pub fn route_of(school: Str) -> Text { school.cut(' ').0.lower_ascii() }

pub const three_schools = """
  Ash High,high,410,7:45,6:30,7:30,8:40
  Birch,middle,230,8:00,6:30,7:30,8:30
  Oak,elementary,100,8:05,6:30,7:45,8:40
  """
