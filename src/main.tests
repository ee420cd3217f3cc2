// These tests run the real main on a simulated machine.
import server/scenarios { CommandResult, read_file, run_command, write_file }
import ./samples { two_schools, two_schools_with }

// Runs a test's commands on a machine that has the sample district in the folder town.
fn with_town(scene: fn()) {
  town = two_schools()
  scenarios.run(
    main,
    autostart: false,
    files: [
      ("town/schools.csv", town.schools.bytes),
      ("town/routes.csv", town.routes.bytes),
      ("town/travel.csv", town.travel.bytes),
    ],
    scene,
  )
}

fn run_town(options: Str) -> CommandResult { run_command("town --earliest-pickup 6:30 {options}") }

fn refusal(exit_code: u8, message: Str) -> CommandResult {
  CommandResult { exit_code, stderr: "bells: {message}\n" }
}

test "a district with no possible plan exits with 1" with scenarios {
  with_town(() => {
    expect run_command("town --earliest-pickup 8:15") == refusal(
      1,
      "North High can't start until 9:05 without a pickup before 8:15, but its latest start is 9:00.",
    )
  })
}

test "a file that's missing or mistaken exits with 2" with scenarios {
  with_town(() => {
    expect run_command("city --earliest-pickup 6:30")
      == refusal(2, `"city/schools.csv": no such file or folder`)
    write_file("town/routes.csv", "route,school\n")
    expect run_town("") == refusal(2, "routes.csv: there's no column called period")
  })
}

test "the earliest pickup has to be given, as a time" with scenarios {
  with_town(() => {
    run = run_command(each("town", "town --earliest-pickup dawn"))
    expect run.exit_code == 2 and run.stderr.contains("--earliest-pickup")
  })
}

test "a damaged file gets a report or a reason" (position: u16, new_byte: u8?) with scenarios {
  town = two_schools()
  (name, text) = each(("schools", town.schools), ("routes", town.routes), ("travel", town.travel))
  var bytes = copy text.bytes
  index = Int(position) % bytes.size
  if new_byte is some(byte) { bytes[index] = byte } else { bytes.truncate(index) }
  with_town(() => {
    write_file("town/{name}.csv", bytes)
    run = run_town("")
    expect run.exit_code <= 2
    expect run.stdout.is_empty() == (run.exit_code != 0)
    expect run.stderr.is_empty() == (run.exit_code == 0)
  })
}

// Writes a district to the folder town. Each text is a file's rows, without its headings.
fn write_town(schools: Str, routes: Str, travel: Str = "") {
  headings = "school,level,students,start,day_length,earliest_start,latest_start"
  write_file("town/schools.csv", "{headings}\n{schools}")
  write_file("town/routes.csv", "route,school,period,minutes\n{routes}")
  write_file("town/travel.csv", "from,to,minutes\n{travel}")
}

// Writes a district with groups. Each school has a route of 20 minutes each way, and every drive
// from one school's route to another's takes 5.
fn write_tiered_town(schools: Str, more_headings: Str = "tier_group") {
  names = schools.lines().map(line => line.cut(',').0)
  var routes = List<Text>(), travel = List<Text>()
  for name in names {
    route = name.cut(' ').0.lower_ascii()
    routes += ["{route}-am,{name},morning,20", "{route}-pm,{name},afternoon,20"]
    for other in names {
      if other != name { travel += ["{other},{route}-am,5", "{route}-pm,{other},5"] }
    }
  }

  write_town("", routes.join("\n"), travel.join("\n"))
  headings = "school,level,students,start,day_length,earliest_start,latest_start"
  write_file("town/schools.csv", "{headings},{more_headings}\n{schools}")
}

test "a hyphen in a heading counts as an underscore" with scenarios {
  with_town(() => {
    schools = """
      Elm,elementary,300,8:00,6:30,7:45,8:30,campus,7:52
      Oak,elementary,100,8:10,6:30,7:45,8:40,campus,7:52
      Abbey,other,50,8:20,6:30,8:20,8:20,exempt,
      Priory,other,40,8:25,6:30,8:25,8:25,Exempt,
      """
    write_tiered_town(schools, "tier_group,proposed_start")
    report = run_town("")
    expect report.stdout.contains("\nOak           8:10  8:00 ")
    expect report.stdout.contains("\nP1 ")

    headings = "school,level,students,start,Day-Length,earliest_start,latest_start"
    write_file("town/schools.csv", "{headings},tier-group,proposed-start\n{schools}")
    expect run_town("") == report
  })
}

test "a column that's there twice is named as the README spells it" with scenarios {
  with_town(() => {
    write_tiered_town("Elm,elementary,300,8:00,6:30,7:45,8:30,campus,", "tier_group,Tier-Group")
    expect run_town("") == refusal(2, "schools.csv, line 1: two columns are called tier_group")
  })
}

test "the limit on tiers is a whole number, and at least 1" with scenarios {
  with_town(() => {
    run = run_town("--tiers {each("0", "-1", "two")}")
    expect run.exit_code == 2 and run.stdout == "" and run.stderr.contains("--tiers")
  })
}

fn write_proposal(schools: Str, more_headings: Str = "proposed_start") {
  write_tiered_town(schools, more_headings)
}

test "prices a proposal, even where another plan does better" with scenarios {
  with_town(() => {
    write_proposal("""
      Ash High,high,410,7:45,6:30,7:30,8:40,8:35
      Birch,middle,230,8:00,6:30,7:30,8:30,
      Oak,elementary,100,8:05,6:30,7:45,8:40,8:10
      """)
    expect run_town("") == CommandResult {
      stdout: """
        With 3 schools and 6 routes, today's bell times need 3 buses.

        A. Plans with each school anywhere in its allowed range
        -------------------------------------------------------

                     Against  Schools  Students  Average  Largest   First      Last
        Plan  Buses    today    moved     moved     move     move  pickup  drop-off
        A1        3        0        0         0  0.0 min    0 min    7:15     14:55
        A2        2       -1        1       100  0.7 min    5 min    7:15     15:00
        A3        1       -2        2       330  7.2 min   30 min    7:15     15:25

        With 3 buses or fewer, A1 changes the least.
        Every combination of start times was tried, in steps of 5 minutes (--step).

        Start times  Today    A1    A2    A3
        Ash High      7:45  same  same  same
        Birch         8:00  same  same  8:10
        Oak           8:05  same  8:10  8:35

        B. Plans with high schools at 8:30 or later
        -------------------------------------------

                     Against  Schools  Students   Average  Largest   First      Last
        Plan  Buses    today    moved     moved      move     move  pickup  drop-off
        B1        2       -1        1       410  24.9 min   45 min    7:30     15:20
        B2        1       -2        2       640  31.1 min   45 min    7:10     15:20

        With 3 buses or fewer, B1 changes the least.
        Every combination of start times was tried, in steps of 5 minutes (--step).

        Start times  Today    B1    B2
        Ash High      7:45  8:30  8:30
        Birch         8:00  same  7:40
        Oak           8:05  same  same

        What later high school mornings cost
        ------------------------------------

                                         Any start          Later       Cost
        Buses, at the fewest                1 (A3)         1 (B2)          0
        Average move, within 3 buses  0.0 min (A1)  24.9 min (B1)  +24.9 min

        P. The proposal
        ---------------

                     Against  Schools  Students   Average  Largest   First      Last
        Plan  Buses    today    moved     moved      move     move  pickup  drop-off
        P1        2       -1        2       510  28.4 min   50 min    7:30     15:25

        Routes that set the peak
        ------------------------

        No bus can run two routes of the same peak, so each of them takes a bus of its own.

        A1 needs 3 buses for the morning and 3 buses for the afternoon.
          The morning's peak:
            Ash High: ash-am
            Birch: birch-am
            Oak: oak-am
          The afternoon's peak:
            Ash High: ash-pm
            Birch: birch-pm
            Oak: oak-pm

        A2 needs 2 buses for the morning and 2 buses for the afternoon.
          The morning's peak:
            Birch: birch-am
            Oak: oak-am
          The afternoon's peak:
            Birch: birch-pm
            Oak: oak-pm

        A3 needs 1 bus for the morning and 1 bus for the afternoon.
          The morning's peak:
            Oak: oak-am
          The afternoon's peak:
            Oak: oak-pm

        B1 needs 2 buses for the morning and 2 buses for the afternoon.
          The morning's peak:
            Birch: birch-am
            Oak: oak-am
          The afternoon's peak:
            Birch: birch-pm
            Oak: oak-pm

        B2 needs 1 bus for the morning and 1 bus for the afternoon.
          The morning's peak:
            Ash High: ash-am
          The afternoon's peak:
            Ash High: ash-pm

        P1 needs 2 buses for the morning and 2 buses for the afternoon.
          The morning's peak:
            Birch: birch-am
            Oak: oak-am
          The afternoon's peak:
            Birch: birch-pm
            Oak: oak-pm

        """,
    }
  })
}

test "a proposal may be at any minute, whatever the step" with scenarios {
  with_town(() => {
    write_proposal("""
      Elm,elementary,300,8:00,6:30,7:45,8:30,7:58
      Oak,elementary,100,8:10,6:30,7:45,8:40,8:23 AM
      """)
    expect run_town("--step 30") == CommandResult {
      stdout: """
        With 2 schools and 4 routes, today's bell times need 2 buses.

        A. Plans with each school anywhere in its allowed range
        -------------------------------------------------------

                     Against  Schools  Students  Average  Largest   First      Last
        Plan  Buses    today    moved     moved     move     move  pickup  drop-off
        A1        2        0        0         0  0.0 min    0 min    7:30     15:00
        A2        1       -1        1       100  5.0 min   20 min    7:30     15:20

        With 2 buses or fewer, A1 changes the least.
        Every combination of start times was tried, in steps of 30 minutes (--step).

        Start times  Today    A1    A2
        Elm           8:00  same  same
        Oak           8:10  same  8:30

        B. Plans with high schools at 8:30 or later
        -------------------------------------------

        There are no B plans, since the district has no high schools.

        P. The proposal
        ---------------

                     Against  Schools  Students  Average  Largest   First      Last
        Plan  Buses    today    moved     moved     move     move  pickup  drop-off
        P1        1       -1        2       400  4.8 min   13 min    7:28     15:13

        Routes that set the peak
        ------------------------

        No bus can run two routes of the same peak, so each of them takes a bus of its own.

        A1 needs 2 buses for the morning and 2 buses for the afternoon.
          The morning's peak:
            Elm: elm-am
            Oak: oak-am
          The afternoon's peak:
            Elm: elm-pm
            Oak: oak-pm

        A2 needs 1 bus for the morning and 1 bus for the afternoon.
          The morning's peak:
            Oak: oak-am
          The afternoon's peak:
            Oak: oak-pm

        P1 needs 1 bus for the morning and 1 bus for the afternoon.
          The morning's peak:
            Oak: oak-am
          The afternoon's peak:
            Oak: oak-pm

        """,
    }
  })
}

test "the line on combinations gives the step, unless it's a minute" with scenarios {
  with_town(() => {
    write_proposal("""
      Elm,elementary,300,8:00,6:30,7:58,8:00,7:58
      Oak,elementary,100,8:10,6:30,8:10,8:24,8:23
      """)
    report = run_town("--drivers 1").stdout
    expect report.contains("\nP1        1 ")
    expect report.contains("""
      None of these gets by with 1 bus.
      Every combination of start times was tried, in steps of 5 minutes (--step).

      """)
    expect run_town("--drivers 1 --step 1").stdout.contains("""
      With 1 bus or fewer, A2 changes the least.
      Every combination of start times was tried.

      """)
  })
}

test "gives a proposal's tiers" with scenarios {
  with_town(() => {
    write_proposal(
      """
        Ash High,high,410,7:45,6:30,7:30,8:40,campus,7:50
        Birch,middle,230,7:45,6:30,7:30,8:15,campus,7:50
        Oak,elementary,100,8:05,6:30,8:00,8:20,,8:15
        """,
      "tier_group,proposed_start",
    )
    expect run_town("--tiers 2") == CommandResult {
      stdout: """
        With 3 schools and 6 routes, today's bell times need 3 buses.
        Today's bell times have 2 tiers. Each plan has at most 2.

        A. Plans with each school anywhere in its allowed range
        -------------------------------------------------------

                     Against  Schools  Students  Average  Largest   First      Last
        Plan  Buses    today    moved     moved     move     move  pickup  drop-off
        A1        3        0        0         0  0.0 min    0 min    7:15     14:55
        A2        2       -1        1       100  0.7 min    5 min    7:15     15:00

        With 3 buses or fewer, A1 changes the least.
        Every combination of start times was tried, in steps of 5 minutes (--step).

        Start times  Today    A1    A2
        Ash High      7:45  same  same
        Birch         7:45  same  same
        Oak           8:05  same  8:10

        A1's tiers: 7:45 (2 schools), 8:05 (1 school)
        A2's tiers: 7:45 (2 schools), 8:10 (1 school)

        B. Plans with high schools at 8:30 or later
        -------------------------------------------

        There are no B plans.
        Group campus has no start that suits all its schools.

        P. The proposal
        ---------------

                     Against  Schools  Students  Average  Largest   First      Last
        Plan  Buses    today    moved     moved     move     move  pickup  drop-off
        P1        2       -1        3       740  5.7 min   10 min    7:20     15:05

        P1's tiers: 7:50 (2 schools), 8:15 (1 school)

        Routes that set the peak
        ------------------------

        No bus can run two routes of the same peak, so each of them takes a bus of its own.

        A1 needs 3 buses for the morning and 3 buses for the afternoon.
          The morning's peak:
            Ash High: ash-am
            Birch: birch-am
            Oak: oak-am
          The afternoon's peak:
            Ash High: ash-pm
            Birch: birch-pm
            Oak: oak-pm

        A2 needs 2 buses for the morning and 2 buses for the afternoon.
          The morning's peak:
            Ash High: ash-am
            Birch: birch-am
          The afternoon's peak:
            Ash High: ash-pm
            Birch: birch-pm

        P1 needs 2 buses for the morning and 2 buses for the afternoon.
          The morning's peak:
            Ash High: ash-am
            Birch: birch-am
          The afternoon's peak:
            Ash High: ash-pm
            Birch: birch-pm

        """,
    }
  })
}

test "shows a proposal bus by bus" with scenarios {
  with_town(() => {
    write_proposal("""
      Elm,elementary,300,8:00,6:30,7:45,8:30,
      Oak,elementary,100,8:10,6:30,7:45,8:40,8:25
      """)
    expect run_town("--show P1") == CommandResult {
      stdout: """
        Plan P1 needs 1 bus.

        School  Today  First bell  Last bell
        Elm      8:00        8:00      14:30
        Oak      8:10        8:25      14:55

        Bus  Route   School    Drive  Begins   Ends  Peak
          1  elm-am  Elm                7:30   7:50
             oak-am  Oak       5 min    7:55   8:15  yes
             elm-pm  Elm     120 min   14:30  14:50
             oak-pm  Oak       5 min   14:55  15:15  yes

        """,
    }
  })
}

// At this effort, the A and B plans would go through a hundred million combinations.
test "--show P1 doesn't wait for the other plans" with scenarios {
  with_town(() => {
    others = """
      Birch,middle,230,8:00,6:30,7:15,9:00,7:36
      Elm,elementary,300,8:00,6:30,7:30,9:15,
      Oak,elementary,100,8:05,6:30,7:30,9:15,8:26
      """
    options = "--step 1 --effort 1000 --show P1"
    write_proposal("Ash High,high,410,7:45,6:30,7:15,9:00,8:51\n{others}")
    expect run_town(options) == CommandResult {
      stdout: """
        Plan P1 needs 2 buses.

        School    Today  First bell  Last bell
        Ash High   7:45        8:51      15:21
        Birch      8:00        7:36      14:06
        Elm        8:00        8:00      14:30
        Oak        8:05        8:26      14:56

        Bus  Route     School      Drive  Begins   Ends  Peak
          1  birch-am  Birch                7:06   7:26  yes
             oak-am    Oak         5 min    7:56   8:16
             elm-pm    Elm       120 min   14:30  14:50  yes
             oak-pm    Oak         5 min   14:56  15:16
          2  elm-am    Elm                  7:30   7:50  yes
             ash-am    Ash High    5 min    8:21   8:41
             birch-pm  Birch     120 min   14:06  14:26  yes
             ash-pm    Ash High    5 min   15:21  15:41

        """,
    }

    expect run_town("{options} --csv").stdout.contains("\nP1,1,birch-am,")

    write_proposal("Ash High,high,410,7:45,6:30,7:15,9:00,9:01\n{others}")
    expect run_town(options) == CommandResult {
      exit_code: 2,
      stderr: """
        bells: The proposal isn't priced, since it breaks the rules that every plan keeps.
        bells: Ash High's start of 9:01 is outside its allowed range.
        bells: there's no plan P1

        """,
    }

    write_proposal("Ash High,high,410,7:45,6:30,7:15,9:00,8:51\n{others}", "notes")
    expect run_town(options) == refusal(2, "there's no plan P1")
  })
}

test "a proposal comes last in the CSV" with scenarios {
  with_town(() => {
    write_proposal("""
      Elm,elementary,300,8:00,6:30,7:45,8:30,7:45
      Oak,elementary,100,8:10,6:30,7:45,8:40,8:15
      """)
    schools = read_file("town/schools.csv") else panic("it was just written")
    write_file("town/schools.csv", "{schools}\nPine,middle,50,8:20,6:30,8:00,8:45,8:33")
    headings = "plan,bus,route,period,school,first_bell,last_bell,drive_minutes,begins,ends,peak"
    others = """
      A1,1,elm-am,morning,Elm,8:00,14:30,,7:30,7:50,yes
      A1,1,oak-pm,afternoon,Oak,8:10,14:40,120,14:40,15:00,yes
      A1,2,oak-am,morning,Oak,8:10,14:40,,7:40,8:00,yes
      A1,2,elm-pm,afternoon,Elm,8:00,14:30,120,14:30,14:50,yes
      A1,,,,Pine,8:20,14:50,,,,
      A2,1,elm-am,morning,Elm,8:00,14:30,,7:30,7:50,no
      A2,1,oak-am,morning,Oak,8:25,14:55,5,7:55,8:15,yes
      A2,1,elm-pm,afternoon,Elm,8:00,14:30,120,14:30,14:50,no
      A2,1,oak-pm,afternoon,Oak,8:25,14:55,5,14:55,15:15,yes
      A2,,,,Pine,8:20,14:50,,,,
      """
    p1 = """
      P1,1,elm-am,morning,Elm,7:45,14:15,,7:15,7:35,no
      P1,1,oak-am,morning,Oak,8:15,14:45,5,7:45,8:05,yes
      P1,1,elm-pm,afternoon,Elm,7:45,14:15,120,14:15,14:35,no
      P1,1,oak-pm,afternoon,Oak,8:15,14:45,5,14:45,15:05,yes
      P1,,,,Pine,8:33,15:03,,,,
      """
    stderr = "bells: There are no B plans, since the district has no high schools.\n"
    expect run_town("--csv") == CommandResult { stdout: "{headings}\n{others}\n{p1}\n", stderr }
    expect run_town("--csv --show p1") == CommandResult { stdout: "{headings}\n{p1}\n", stderr }
  })
}

test "a blank column is no proposal" with scenarios {
  with_town(() => {
    write_proposal("""
      Elm,elementary,300,8:00,6:30,7:45,8:30,
      Oak,elementary,100,8:10,6:30,7:45,8:40,
      """)
    expect run_town("") == CommandResult {
      stdout: """
        With 2 schools and 4 routes, today's bell times need 2 buses.

        A. Plans with each school anywhere in its allowed range
        -------------------------------------------------------

                     Against  Schools  Students  Average  Largest   First      Last
        Plan  Buses    today    moved     moved     move     move  pickup  drop-off
        A1        2        0        0         0  0.0 min    0 min    7:30     15:00
        A2        1       -1        1       100  3.8 min   15 min    7:30     15:15

        With 2 buses or fewer, A1 changes the least.
        Every combination of start times was tried, in steps of 5 minutes (--step).

        Start times  Today    A1    A2
        Elm           8:00  same  same
        Oak           8:10  same  8:25

        B. Plans with high schools at 8:30 or later
        -------------------------------------------

        There are no B plans, since the district has no high schools.

        Routes that set the peak
        ------------------------

        No bus can run two routes of the same peak, so each of them takes a bus of its own.

        A1 needs 2 buses for the morning and 2 buses for the afternoon.
          The morning's peak:
            Elm: elm-am
            Oak: oak-am
          The afternoon's peak:
            Elm: elm-pm
            Oak: oak-pm

        A2 needs 1 bus for the morning and 1 bus for the afternoon.
          The morning's peak:
            Oak: oak-am
          The afternoon's peak:
            Oak: oak-pm

        """,
    }

    expect run_town("--show P1") == refusal(2, "there's no plan P1")
  })
}

test "a mistake in a proposal exits with 2" with scenarios {
  with_town(() => {
    elm = "Elm,elementary,300,8:00,6:30,7:45,8:30"
    oak = "Oak,elementary,100,8:10,6:30,7:45,8:40"
    write_proposal("{elm},7:50\n{oak},later")
    expect run_town("") == refusal(
      2,
      `schools.csv, line 3: proposed_start should be a time such as 7:30, not "later"`,
    )
    write_proposal("{elm},7:50,\n{oak},,", "proposed_start,proposed_start")
    expect run_town("") == refusal(2, "schools.csv, line 1: two columns are called proposed_start")
  })
}

test "a proposal doesn't count toward --plans, and isn't held to --drivers" with scenarios {
  with_town(() => {
    write_file("town/schools.csv", two_schools_with("proposed_start", "7:30", "").schools)
    expect run_town("--plans 3 --drivers 1 --show A9")
      == refusal(2, "there's no plan A9, only A1, A2, B1, B2, P1")
  })
}

// Fir's cell is blank, and its start today isn't allowed.
test "a proposal that breaks the rules gets reasons and no plan" with scenarios {
  with_town(() => {
    schools = """
      Ash High,high,410,7:45,6:30,7:30,8:40,campus,8:41
      Birch,middle,230,7:45,6:30,7:30,8:40,campus,8:40
      Oak,elementary,100,8:05,6:30,6:45,8:20,,6:59
      Fir,middle,100,7:55,6:30,8:00,8:10,,
      Hill Academy,other,80,8:17,6:30,8:17,8:17,exempt,0:05
      """
    write_proposal(schools, "tier_group,ignored")
    (report, table) = (run_town("--tiers 3 --step 15"), run_town("--tiers 3 --step 15 --csv"))
    write_proposal(schools, "tier_group,proposed_start")
    reasons = """
      The proposal isn't priced, since it breaks the rules that every plan keeps.
      Ash High's start of 8:41 is outside its allowed range.
      Oak's start of 6:59 means a pickup before 6:30.
      Fir's start of 7:55 is outside its allowed range.
      Hill Academy's start of 0:05 is outside its allowed range.
      It splits group campus.
      It has 4 tiers, but each plan has at most 3.
      """
    section = "P. The proposal\n---------------\n\n{reasons}\n\n"
    expect run_town("--tiers 3 --step 15") == CommandResult {
      stdout: report.stdout.replace("Routes that set", "{section}Routes that set"),
    }

    stderr = reasons.lines().map(line => "bells: {line}\n").join("")
    expect run_town("--tiers 3 --step 15 --csv") == CommandResult { stdout: table.stdout, stderr }
    expect run_town("--tiers 3 --step 15 --show A1").stderr == ""
    shown = run_town("--tiers 3 --step 15 --show {each("P1", "p1", "P1 --csv")}")
    expect shown.exit_code == 2 and shown.stdout == ""
    expect shown.stderr.starts_with("{stderr}bells: there's no plan ")
  })
}
