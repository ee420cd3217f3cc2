import ./samples { two_schools }

fn mistake_in(files: Files) -> Text {
  _ = parse(files) catch mistake { return "{mistake}" }
  "no mistake"
}

fn with_school(row: Str) -> Text {
  mistake_in(Files { ..two_schools(), schools: "{two_schools().schools}\n{row}" })
}

fn with_route(row: Str) -> Text {
  mistake_in(Files { ..two_schools(), routes: "{two_schools().routes}\n{row}" })
}

test "reads schools and routes" {
  district = parse(two_schools())
  expect district.schools[1] == School {
    name: "Oak",
    level: :elementary,
    students: 200,
    start_today: 480,
    day_length: 390,
    earliest_start: 450,
    latest_start: 540,
  }

  expect district.routes.size == 6
  expect district.routes[5] == Route { name: "O1-pm", school: 1, period: :afternoon, minutes: 25 }
}

test "refuses a mistake in a school" {
  (row, message) = each(
    ("Oak,high,1,8:00,7:00,8:00,8:00", `"Oak" is already the name of a school or a route`),
    (",high,1,8:00,7:00,8:00,8:00", `school should be a name on one line, not ""`),
    ("A,HS,1,8:00,7:00,8:00,8:00", `level should be elementary, middle, high or other, not "HS"`),
    (
      "A,high,0,8:00,7:00,8:00,8:00",
      `students should be a whole number from 1 to 4294967295, not "0"`,
    ),
    ("A,high,1,8:00,7,8:00,8:00", `day_length should be hours and minutes, such as 6:30, not "7"`),
    ("A,high,1,8:00,7:00,8:01,8:00", "earliest_start is after latest_start"),
    ("A,high,1,8:00,7:00,8:00,8:00 pm", "the school day could run past midnight"),
  )

  expect with_school(row) == "schools.csv, line 4: {message}"
}

test "refuses a mistake in a route" {
  (row, message) = each(
    ("O1-am,Oak,morning,5", `"O1-am" is already the name of a school or a route`),
    ("X,Elm,morning,5", `school should be a name from schools.csv, not "Elm"`),
    ("X,O1-am,morning,5", `school should be a name from schools.csv, not "O1-am"`),
    ("X,Oak,noon,5", `period should be morning or afternoon, not "noon"`),
    ("X,Oak,morning,0", `minutes should be a whole number from 1 to 1440, not "0"`),
    ("X,Oak,afternoon,600", "the route could run past midnight"),
  )

  expect with_route(row) == "routes.csv, line 8: {message}"
}

test "refuses a district with no routes" {
  expect mistake_in(Files { ..two_schools(), routes: "route,school,period,minutes\n" })
    == "routes.csv: there are no routes"
}
