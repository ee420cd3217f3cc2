// Turns a district's CSV files into a District, and any starts that its board has proposed.
import printf
import ./clock
import ./district { District, Group, Level, Period, Policy, Route, School }
import ./sheet { Mistake, Sheet }
import ./travel { Named, holds_longest_times }

// The text of each file.
pub data Files { schools: Text, routes: Text, travel: Text }

// Schools whose groups have the same name, in any case, are in one group.
spec fn spell_groups_alike(schools: [School]) -> Bool {
  every school in schools {
    every other in schools {
      if school.group is :named(name) and other.group is :named(other_name) {
        name == other_name or name.lower_ascii() != other_name.lower_ascii()
      }
    }
  }
}

pub fn parse(files: Files, policy: Policy) -> District {
  claim if succeeds { spell_groups_alike(result.schools) }
  claim if succeeds {
    any parse_travel(_, _) returned rows { holds_longest_times(result.routes, rows, result.travel) }
  }

  var names = Map<Text, Named>()
  schools = parse_schools(files.schools, edit names)
  routes = parse_routes(files.routes, schools, edit names)
  rows = parse_travel(files.travel, names)
  District { schools, routes, travel: travel.table_of(schools.size, routes, rows), policy }
}

// Returns each school's start in the proposal, or none if there's no proposal. `district` comes
// from the same files. The proposal is kept out of it, so that no other plan can depend on the
// proposal.
pub fn parse_proposal(files: Files, district: District) -> List<Int>? {
  var sheet = open_schools(files.schools), starts = List<Int>(), is_given = false
  if not sheet.has_column("proposed_start") { return none }
  while sheet.next_row() {
    school = starts.size
    if sheet.cell("proposed_start").is_empty() {
      starts.push(district.schools[school].start_today)
    } else {
      starts.push(read_proposed_start(sheet, district, school))
      is_given = true
    }
  }

  if is_given { starts } else { none }
}

fn read_proposed_start(sheet: Sheet, district: District, school: Size) -> Int {
  start = sheet.time("proposed_start")
  dismissal = start + district.schools[school].day_length
  if dismissal >= clock.minutes_per_day {
    fail sheet.mistake("with this proposed_start, the school day could run past midnight")
  }

  for route in district.routes {
    if route.school != school or route.period is :morning { continue }
    if dismissal + route.minutes >= clock.minutes_per_day {
      fail sheet.mistake("with this proposed_start, {route.name} could run past midnight")
    }
  }

  start
}

fn read_name(sheet: Sheet, column: Str) -> Text {
  name = sheet.cell(column)
  if name.is_empty() or printf.replace_control_chars(name) != name {
    fail sheet.wrong_cell(column, "a name on one line")
  }

  name
}

fn add_name(sheet: Sheet, column: Str, named: Named, edit names: Map<Text, Named>) -> Text {
  name = read_name(sheet, column)
  if names.has(name) {
    fail sheet.mistake("\"{name}\" is already the name of a school or a route")
  }

  names[name] = named
  name
}

fn open_schools(text: Str) -> Sheet {
  columns = ["school", "level", "students", "start", "day_length", "earliest_start", "latest_start"]
  Sheet.open("schools.csv", text, columns, ["tier_group", "proposed_start"])
}

fn parse_schools(text: Str, edit names: Map<Text, Named>) -> List<School> {
  claim if succeeds { spell_groups_alike(result) }

  var sheet = open_schools(text), schools = List<School>()
  while sheet.next_row() {
    name = add_name(sheet, "school", :school(u32(schools.size)), edit names)
    level = Level.from_name(sheet.cell("level").lower_ascii())
      else fail sheet.wrong_cell("level", "elementary, middle, high or other")
    school = School {
      name,
      level,
      students: sheet.number("students", 1, u32.max_value()),
      start_today: sheet.time("start"),
      day_length: sheet.length("day_length"),
      earliest_start: sheet.time("earliest_start"),
      latest_start: sheet.time("latest_start"),
      group: read_group(sheet),
    }

    if school.earliest_start > school.latest_start {
      fail sheet.mistake("earliest_start is after latest_start")
    }

    if latest_dismissal(school) >= clock.minutes_per_day {
      fail sheet.mistake("the school day could run past midnight")
    }

    if school.group is :named(group) { check_spelling(sheet, group, schools) }
    schools.push(school)
  }

  schools
}

fn read_group(sheet: Sheet) -> Group {
  if not sheet.has_column("tier_group") or sheet.cell("tier_group").is_empty() { return :ungrouped }
  name = read_name(sheet, "tier_group")
  if name.lower_ascii() == "exempt" { :exempt } else { :named(name) }
}

// Such a slip would make two groups of one, and nothing in a plan would show it.
fn check_spelling(sheet: Sheet, group: Str, earlier: [School]) {
  claim succeeds == every school in earlier {
    if school.group is :named(other) {
      other == group or other.lower_ascii() != group.lower_ascii()
    }
  }

  for school in earlier {
    :named(other) = school.group else continue
    if other != group and other.lower_ascii() == group.lower_ascii() {
      fail sheet.mistake("the groups \"{other}\" and \"{group}\" differ only in case")
    }
  }
}

fn latest_dismissal(school: School) -> Int {
  max(school.start_today, school.latest_start) + school.day_length
}

fn parse_routes(text: Str, schools: [School], edit names: Map<Text, Named>) -> List<Route> {
  var sheet = Sheet.open("routes.csv", text, ["route", "school", "period", "minutes"])
  var routes = List<Route>()
  while sheet.next_row() {
    name = add_name(sheet, "route", :route(u32(routes.size)), edit names)
    some(:school(school)) = names.get(sheet.cell("school"))
      else fail sheet.wrong_cell("school", "a name from schools.csv")
    period = Period.from_name(sheet.cell("period").lower_ascii())
      else fail sheet.wrong_cell("period", "morning or afternoon")
    minutes = sheet.number("minutes", 1, clock.minutes_per_day)
    dismissal = latest_dismissal(schools[school])
    if period is :afternoon and dismissal + minutes >= clock.minutes_per_day {
      fail sheet.mistake("the route could run past midnight")
    }

    routes.push(Route { name, school, period, minutes })
  }

  if routes.is_empty() {
    fail Mistake { file: "routes.csv", line: none, message: "there are no routes" }
  }

  routes
}

fn parse_travel(text: Str, names: Map<Text, Named>) -> List<travel.Row> {
  var sheet = Sheet.open("travel.csv", text, ["from", "to", "minutes"]), rows = List<travel.Row>()
  while sheet.next_row() {
    rows.push(travel.Row {
      from: look_up(sheet, "from", names),
      to: look_up(sheet, "to", names),
      minutes: u16(sheet.number("minutes", 0, clock.minutes_per_day)),
    })
  }

  rows
}

fn look_up(sheet: Sheet, column: Str, names: Map<Text, Named>) -> Named {
  names.get(sheet.cell(column))
    else fail sheet.wrong_cell(column, "the name of a route or a school")
}
