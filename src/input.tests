import random
import ./samples { policy, two_schools, two_schools_with }

fn proposal_in(files: Files) -> List<Int>? { parse_proposal(files, parse(files, policy)) }

fn mistake_in(files: Files) -> Text {
  _ = proposal_in(files) catch mistake { return "{mistake}" }
  "no mistake"
}

fn with_school(row: Str) -> Text {
  mistake_in(Files { ..two_schools(), schools: "{two_schools().schools}\n{row}" })
}

fn with_route(row: Str) -> Text {
  mistake_in(Files { ..two_schools(), routes: "{two_schools().routes}\n{row}" })
}

test "reads schools and routes" {
  district = parse(two_schools(), policy)
  expect district.schools[1] == School {
    name: "Oak",
    level: :elementary,
    students: 200,
    start_today: 480,
    day_length: 390,
    earliest_start: 450,
    latest_start: 540,
  }

  expect district.routes.size == 6
  expect district.routes[5] == Route { name: "O1-pm", school: 1, period: :afternoon, minutes: 25 }
}

// Text that's pasted from a web page has no-break spaces, and some programs put a narrow one before
// AM.
test "a no-break space counts as a space" {
  space = each("\u{a0}", "\u{202f}")
  (plain, spaced) = each(
    ("Oak,", "{space}Oak{space},"),
    ("200,8:00", "200,8:00{space}AM"),
    ("students", "students{space}"),
    ("day_length", "day{space}length"),
    ("\nOak", "\n{space},,,,,,\nOak"),
  )

  files = Files { ..two_schools(), schools: two_schools().schools.replace(plain, spaced) }
  expect mistake_in(files) == "no mistake"
  expect parse(files, policy) == parse(two_schools(), policy)
}

test "refuses a mistake in a school" {
  (row, message) = each(
    ("Oak,high,1,8:00,7:00,8:00,8:00", `"Oak" is already the name of a school or a route`),
    (",high,1,8:00,7:00,8:00,8:00", `school should be a name on one line, not ""`),
    ("A,HS,1,8:00,7:00,8:00,8:00", `level should be elementary, middle, high or other, not "HS"`),
    (
      "A,high,0,8:00,7:00,8:00,8:00",
      `students should be a whole number from 1 to 4294967295, not "0"`,
    ),
    ("A,high,1,8:00,7,8:00,8:00", `day_length should be hours and minutes, such as 6:30, not "7"`),
    ("A,high,1,8:00,7:00,8:01,8:00", "earliest_start is after latest_start"),
    ("A,high,1,8:00,7:00,8:00,8:00 pm", "the school day could run past midnight"),
  )

  expect with_school(row) == "schools.csv, line 4: {message}"
}

test "reads each school's group" {
  (cell, group) = each(
    ("", Group.ungrouped),
    (" \u{a0}", Group.ungrouped),
    ("exempt", Group.exempt),
    (" EXEMPT", Group.exempt),
    ("Exempt", Group.exempt),
    ("\u{a0}West ", Group.named("West")),
    ("Oak", Group.named("Oak")),
    ("O1-am", Group.named("O1-am")),
  )

  district = parse(two_schools_with(each("tier_group", "Tier Group"), "east", cell), policy)
  expect district.schools.map(school => school.group) == [:named("east"), group]
}

test "refuses a mistake in the groups" {
  expect mistake_in(two_schools_with("tier_group", "", "a\tb"))
    == "schools.csv, line 3: tier_group should be a name on one line, not \"a\tb\""
  expect mistake_in(two_schools_with("tier_group,Tier Group", "a,a", "a,a"))
    == "schools.csv, line 1: two columns are called tier_group"
}

// Names that have the same `letters` differ only in the case of A to Z.
table GroupName | text: Str | letters: Int? {
  blank         | ""        | none
  exempt        | "exempt"  | none
  loud_exempt   | "EXEMPT"  | none
  west          | "west"    | 1
  proper_west   | "West"    | 1
  west_2        | "west 2"  | 2
  ecole         | "école"   | 3
  loud_ecole    | "éCOLE"   | 3
  proper_ecole  | "École"   | 4
}

test "refuses just the districts that spell a group in two ways" (groups: List<GroupName>) {
  var schools = two_schools_with("tier_group", "", "").schools
  for index, group in groups {
    schools += "\nS{index},other,1,8:00,6:00,8:00,8:00,{group.text}"
  }

  mistake = mistake_in(Files { ..two_schools(), schools })
  clashes = groups.flat_map(first => {
    others = groups.filter(other => other != first and other.letters == first.letters)
    if first.letters is none { [] } else { others.map(other => (first.text, other.text)) }
  })

  expect (mistake == "no mistake") == clashes.is_empty()
  expect clashes.is_empty() or clashes.any(((a, b)) => mistake.contains("\"{a}\" and \"{b}\""))
}

fn respelled(heading: Str, edit rng: random.Rng) -> Text {
  var spelled = ""
  for letter in heading.chars {
    forms: List<Text> = if letter == '_' {
      ["_", " ", "-"]
    } else {
      ["{letter}", "{letter}".upper_ascii()]
    }

    spelled += forms[rng.below(forms.size)]
  }

  spelled
}

fn with_headings(files: Files, file: Str, headings: Str) -> Files {
  rows = text_of(files, file).cut('\n').1 else panic("each file has rows")
  match file {
    "schools.csv" => Files { ..files, schools: "{headings}\n{rows}" }
    "routes.csv" => Files { ..files, routes: "{headings}\n{rows}" }
    else => Files { ..files, travel: "{headings}\n{rows}" }
  }
}

fn text_of(files: Files, file: Str) -> Str {
  match file {
    "schools.csv" => files.schools
    "routes.csv" => files.routes
    else => files.travel
  }
}

test "each file's columns are read however they're spelled, and refused if they're there twice" {
  var rng = random.new(each(0..20))
  files = two_schools_with("tier_group,proposed_start", "west,8:10", "west,8:10")
  file = each("schools.csv", "routes.csv", "travel.csv")
  columns = text_of(files, file).cut('\n').0
  headings = respelled(columns, edit rng)
  expect parse(with_headings(files, file, headings), policy) == parse(files, policy)
  expect proposal_in(with_headings(files, file, headings)) == [490, 490]
  for column in columns.split(',') {
    expect mistake_in(with_headings(files, file, "{headings},{respelled(column, edit rng)}"))
      == "{file}, line 1: two columns are called {column}"
  }
}

test "reads a proposal, in which a blank cell means today's start" {
  heading = each("proposed_start", "Proposed Start")
  expect proposal_in(two_schools_with(heading, "8:37", " 7:45 AM")) == [517, 465]
  expect proposal_in(two_schools_with(heading, "", "2:05 PM")) == [480, 845]
  expect proposal_in(two_schools_with(heading, "8:00", "")) == [480, 480]
}

test "there's no proposal if the column is missing or all blank" {
  expect proposal_in(two_schools()) is none
  expect proposal_in(two_schools_with("proposed_start", "", " \u{a0}")) is none
}

test "a proposal is no part of the district, and blank rows don't shift it" {
  files = two_schools_with("proposed_start", "\n,,,,,,,\n", "8:25")
  expect parse(files, policy) == parse(two_schools(), policy)
  expect proposal_in(files) == [480, 505]
}

// Oak's day is 6:30, and its afternoon route takes 25 minutes.
test "refuses a mistake in a proposal" {
  (cell, message) = each(
    ("later", `proposed_start should be a time such as 7:30, not "later"`),
    ("24:00", `proposed_start should be a time such as 7:30, not "24:00"`),
    ("5:30 PM", "with this proposed_start, the school day could run past midnight"),
    ("5:05 PM", "with this proposed_start, O1-pm could run past midnight"),
  )

  expect mistake_in(two_schools_with("proposed_start", "", cell))
    == "schools.csv, line 3: {message}"
  expect mistake_in(two_schools_with("proposed_start", "", "5:04 PM")) == "no mistake"
  expect mistake_in(two_schools_with("proposed_start,Proposed Start", ",", ","))
    == "schools.csv, line 1: two columns are called proposed_start"
}

test "refuses a mistake in a route" {
  (row, message) = each(
    ("O1-am,Oak,morning,5", `"O1-am" is already the name of a school or a route`),
    ("X,Elm,morning,5", `school should be a name from schools.csv, not "Elm"`),
    ("X,O1-am,morning,5", `school should be a name from schools.csv, not "O1-am"`),
    ("X,Oak,noon,5", `period should be morning or afternoon, not "noon"`),
    ("X,Oak,morning,0", `minutes should be a whole number from 1 to 1440, not "0"`),
    ("X,Oak,afternoon,600", "the route could run past midnight"),
  )

  expect with_route(row) == "routes.csv, line 8: {message}"
}

test "refuses a district with no routes" {
  expect mistake_in(Files { ..two_schools(), routes: "route,school,period,minutes\n" })
    == "routes.csv: there are no routes"
}

fn with_travel(rows: Str) -> Files { Files { ..two_schools(), travel: "from,to,minutes\n{rows}" } }

test "a school stands for the routes that end or begin there" {
  district = parse(with_travel("North High,O1-am,10\nO1-pm,North High,7"), policy)
  for from in 0..6 {
    for to in 0..6 {
      expected: Int? = match (from, to) {
        (0 | 1, 2) => 10
        (5, 3 | 4) => 7
        (0..=2, 3..=5) => policy.midday_travel
        else => none
      }

      expect district.travel_minutes(from, to) == expected
    }
  }
}

test "a listed time replaces the midday one" {
  expect parse(with_travel("Oak,North High,12"), policy).travel_minutes(2, 4) == 12
}

test "the longest time counts where rows disagree" {
  rows = each("N1-am,O1-am,20\nNorth High,O1-am,10", "North High,O1-am,10\nN1-am,O1-am,20")
  district = parse(with_travel(rows), policy)
  expect district.travel_minutes(0, 2) == 20
  expect district.travel_minutes(1, 2) == 10
}

// The sample's names, with the routes that each stands for under `from` and under `to`.
table Place  | text: Str    | ending: [Int] | beginning: [Int] {
  north_high | "North High" | [0, 1]        | [3, 4]
  oak        | "Oak"        | [2]           | [5]
  n1_am      | "N1-am"      | [0]           | [0]
  o1_am      | "O1-am"      | [2]           | [2]
  n2_pm      | "N2-pm"      | [4]           | [4]
  o1_pm      | "O1-pm"      | [5]           | [5]
}

test "every row of the file reaches the table" (rows: List<(Place, Place, u8)>) {
  lines = rows.map(((from, to, minutes)) => "{from.text},{to.text},{minutes}")
  district = parse(with_travel(lines.join("\n")), policy)
  for from in 0..6 {
    for to in 0..6 {
      covering = rows.filter(row => row.0.ending.has(from) and row.1.beginning.has(to))
      expect district.travel[from][to] == covering.map(row => u16(row.2)).max()
    }
  }
}

test "refuses a mistake in a travel time" {
  expect mistake_in(with_travel("Oak,Elm,5"))
    == `travel.csv, line 2: to should be the name of a route or a school, not "Elm"`
  expect mistake_in(with_travel("Oak,N1-am,-5"))
    == `travel.csv, line 2: minutes should be a whole number from 0 to 1440, not "-5"`
}
