// These tests run the real main on a simulated machine.
import server/scenarios { CommandResult, read_file, run_command, write_file }
import ./samples { two_schools, two_schools_with }

// Runs a test's commands on a machine that has the sample district in the folder town.
fn with_town(scene: fn()) {
  town = two_schools()
  scenarios.run(
    main,
    autostart: false,
    files: [
      ("town/schools.csv", town.schools.bytes),
      ("town/routes.csv", town.routes.bytes),
      ("town/travel.csv", town.travel.bytes),
    ],
    scene,
  )
}

fn run_town(options: Str) -> CommandResult { run_command("town --earliest-pickup 6:30 {options}") }

fn refusal(exit_code: u8, message: Str) -> CommandResult {
  CommandResult { exit_code, stderr: "bells: {message}\n" }
}

test "a district with no possible plan exits with 1" with scenarios {
  with_town(() => {
    expect run_command("town --earliest-pickup 8:15") == refusal(
      1,
      "North High can't start until 9:05 without a pickup before 8:15, but its latest start is 9:00.",
    )
  })
}

test "a file that's missing or mistaken exits with 2" with scenarios {
  with_town(() => {
    expect run_command("city --earliest-pickup 6:30")
      == refusal(2, `"city/schools.csv": no such file or folder`)
    write_file("town/routes.csv", "route,school\n")
    expect run_town("") == refusal(2, "routes.csv: there's no column called period")
  })
}

test "the earliest pickup has to be given, as a time" with scenarios {
  with_town(() => {
    run = run_command(each("town", "town --earliest-pickup dawn"))
    expect run.exit_code == 2 and run.stderr.contains("--earliest-pickup")
  })
}

test "a damaged file gets a report or a reason" (position: u16, new_byte: u8?) with scenarios {
  town = two_schools()
  (name, text) = each(("schools", town.schools), ("routes", town.routes), ("travel", town.travel))
  var bytes = copy text.bytes
  index = Int(position) % bytes.size
  if new_byte is some(byte) { bytes[index] = byte } else { bytes.truncate(index) }
  with_town(() => {
    write_file("town/{name}.csv", bytes)
    run = run_town("")
    expect run.exit_code <= 2
    expect run.stdout.is_empty() == (run.exit_code != 0)
    expect run.stderr.is_empty() == (run.exit_code == 0)
  })
}

// Writes a district to the folder town. Each text is a file's rows, without its headings.
fn write_town(schools: Str, routes: Str, travel: Str = "") {
  headings = "school,level,students,start,day_length,earliest_start,latest_start"
  write_file("town/schools.csv", "{headings}\n{schools}")
  write_file("town/routes.csv", "route,school,period,minutes\n{routes}")
  write_file("town/travel.csv", "from,to,minutes\n{travel}")
}

// Writes a district with groups. Each school has a route of 20 minutes each way, and every drive
// from one school's route to another's takes 5.
fn write_tiered_town(schools: Str, more_headings: Str = "tier_group") {
  names = schools.lines().map(line => line.cut(',').0)
  var routes = List<Text>(), travel = List<Text>()
  for name in names {
    route = name.cut(' ').0.lower_ascii()
    routes += ["{route}-am,{name},morning,20", "{route}-pm,{name},afternoon,20"]
    for other in names {
      if other != name { travel += ["{other},{route}-am,5", "{route}-pm,{other},5"] }
    }
  }

  write_town("", routes.join("\n"), travel.join("\n"))
  headings = "school,level,students,start,day_length,earliest_start,latest_start"
  write_file("town/schools.csv", "{headings},{more_headings}\n{schools}")
}

test "a hyphen in a heading counts as an underscore" with scenarios {
  with_town(() => {
    schools = """
      Elm,elementary,300,8:00,6:30,7:45,8:30,campus,7:52
      Oak,elementary,100,8:10,6:30,7:45,8:40,campus,7:52
      Abbey,other,50,8:20,6:30,8:20,8:20,exempt,
      Priory,other,40,8:25,6:30,8:25,8:25,Exempt,
      """
    write_tiered_town(schools, "tier_group,proposed_start")
    report = run_town("")
    expect report.stdout.contains("\nOak           8:10  8:00 ")
    expect report.stdout.contains("\nP1 ")

    headings = "school,level,students,start,Day-Length,earliest_start,latest_start"
    write_file("town/schools.csv", "{headings},tier-group,proposed-start\n{schools}")
    expect run_town("") == report
  })
}

test "a column that's there twice is named as the README spells it" with scenarios {
  with_town(() => {
    write_tiered_town("Elm,elementary,300,8:00,6:30,7:45,8:30,campus,", "tier_group,Tier-Group")
    expect run_town("") == refusal(2, "schools.csv, line 1: two columns are called tier_group")
  })
}

test "the limit on tiers is a whole number, and at least 1" with scenarios {
  with_town(() => {
    run = run_town("--tiers {each("0", "-1", "two")}")
    expect run.exit_code == 2 and run.stdout == "" and run.stderr.contains("--tiers")
  })
}

fn write_proposal(schools: Str, more_headings: Str = "proposed_start") {
  write_tiered_town(schools, more_headings)
}

test "a mistake in a proposal exits with 2" with scenarios {
  with_town(() => {
    elm = "Elm,elementary,300,8:00,6:30,7:45,8:30"
    oak = "Oak,elementary,100,8:10,6:30,7:45,8:40"
    write_proposal("{elm},7:50\n{oak},later")
    expect run_town("") == refusal(
      2,
      `schools.csv, line 3: proposed_start should be a time such as 7:30, not "later"`,
    )
    write_proposal("{elm},7:50,\n{oak},,", "proposed_start,proposed_start")
    expect run_town("") == refusal(2, "schools.csv, line 1: two columns are called proposed_start")
  })
}
