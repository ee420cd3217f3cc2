// What the report says of the A and B plans, in districts with no groups or tiers.
import server/scenarios { CommandResult }
import ../input { Files }
import ../samples { two_schools }
import ./command { linked_town, messages, run_town, town_of }
import ./recorded
import ./wording { changes_least, ends_too_early, no_high_schools, none_gets_by }

with scenarios

// The sample town, with some text of schools.csv replaced.
fn two_schools_but(text: Str, replacement: Str) -> Files {
  Files { ..two_schools(), schools: two_schools().schools.replace(text, replacement) }
}

// This is the one report that's written out as it's printed.
//
// Worked by hand. O1 can follow N2 in the morning if Oak starts 35 minutes after North High, and in
// the afternoon if it starts 65 minutes after. The other way round, N2 can follow O1 in the morning
// if North High starts 35 minutes after Oak, and that leaves time in the afternoon too. Oak can go
// back only 30 minutes, so the least change is 30 * 200 + 5 * 600, or 11.25 minutes for 800
// students.
test "compares plans" {
  expect run_town(two_schools()) == CommandResult {
    stdout: """
      With 2 schools and 6 routes, today's bell times need 3 buses.

      A. Plans with each school anywhere in its allowed range
      -------------------------------------------------------

                   Against  Schools  Students   Average  Largest   First      Last
      Plan  Buses    today    moved     moved      move     move  pickup  drop-off
      A1        3        0        0         0   0.0 min    0 min    7:10     15:40
      A2        2       -1        2       800  11.3 min   30 min    6:55     15:45

      With 3 buses or fewer, A1 changes the least.
      Every combination of start times was tried, in steps of 5 minutes (--step).

      Start times  Today    A1    A2
      North High    8:00  same  8:05
      Oak           8:00  same  7:30

      B. Plans with high schools at 8:30 or later
      -------------------------------------------

                   Against  Schools  Students   Average  Largest   First      Last
      Plan  Buses    today    moved     moved      move     move  pickup  drop-off
      B1        3        0        1       600  22.5 min   30 min    7:25     16:10
      B2        2       -1        2       800  23.8 min   30 min    7:20     16:10

      With 3 buses or fewer, B1 changes the least.
      Every combination of start times was tried, in steps of 5 minutes (--step).

      Start times  Today    B1    B2
      North High    8:00  8:30  8:30
      Oak           8:00  same  7:55

      What later high school mornings cost
      ------------------------------------

                                       Any start          Later       Cost
      Buses, at the fewest                2 (A2)         2 (B2)          0
      Average move, within 3 buses  0.0 min (A1)  22.5 min (B1)  +22.5 min

      Routes that set the peak
      ------------------------

      No bus can run two routes of the same peak, so each of them takes a bus of its own.

      A1 needs 3 buses for the morning and 3 buses for the afternoon.
        The morning's peak:
          North High: N1-am, N2-am
          Oak: O1-am
        The afternoon's peak:
          North High: N1-pm, N2-pm
          Oak: O1-pm

      A2 needs 2 buses for the morning and 2 buses for the afternoon.
        The morning's peak:
          North High: N1-am, N2-am
        The afternoon's peak:
          North High: N1-pm, N2-pm

      B1 needs 3 buses for the morning and 2 buses for the afternoon.
        The morning's peak:
          North High: N1-am, N2-am
          Oak: O1-am

      B2 needs 2 buses for the morning and 2 buses for the afternoon.
        The morning's peak:
          North High: N1-am, N2-am
        The afternoon's peak:
          North High: N1-pm, N2-pm

      """,
  }
}

test "says which plan suits the number of drivers" {
  expect run_town(two_schools(), "--drivers 2").stdout.contains(changes_least("2 buses", "A2"))
  expect run_town(two_schools(), "--drivers 1").stdout.contains(none_gets_by("1 bus"))
}

test "says why a school can't stay as it is" {
  report = run_town(two_schools_but("6:30,7:30", "6:30,8:15"), earliest_pickup: "7:15").stdout
  expect report.contains("North High moves in every plan: 8:00 means a pickup before 7:15.\n")
  expect report.contains("Oak moves in every plan: 8:00 is outside its allowed range.\n")
}

// 264 of 800 students move 5 minutes, which is 1.65 on average. No float is exactly that.
test "an average that's halfway rounds up" {
  schools = two_schools().schools.replace("600,8:00", "536,8:00").replace("200,8:00", "264,7:25")
  expect run_town(Files { ..two_schools(), schools }).stdout.contains(" 264  1.7 min")
}

test "says why there are no plans for later high school mornings" {
  reason = ends_too_early("North High", "9:00")
  expect run_town(two_schools(), "--high-school-start 9:01").stdout.contains("{reason}\n")
  expect run_town(two_schools(), "--high-school-start 9:01 --csv").stderr == messages(reason)
  expect run_town(two_schools_but(",high,", ",middle,")).stdout.contains("{no_high_schools}\n")
}

test "an exempt high school can stop the B plans, unless its level is other" {
  schools = """
    Abbey,high,50,7:45,6:30,7:45,7:45,exempt
    Elm,elementary,300,7:25,6:30,7:15,8:30,
    """
  run = run_town(linked_town(schools, ["tier_group"]), earliest_pickup: "7:00")
  expect run.stdout.contains("\n{ends_too_early("Abbey", "7:45")}\n")
  expect run == recorded.exempt_high_school.printed()

  relabeled = schools.replace("Abbey,high", "Abbey,other").replace("Elm,elementary", "Elm,high")
  expect run_town(linked_town(relabeled, ["tier_group"])).stdout.contains("\nB1 ")
}

// Moving Ash High happens to stagger it with Oak, so B1 needs a bus fewer than A1.
test "later mornings don't read as a saving" {
  town = linked_town("""
    Ash High,high,300,8:00,6:30,8:00,8:30
    Oak,elementary,100,8:00,6:30,7:55,8:00
    """)
  report = run_town(town).stdout
  expect report.contains("\nB1        1       -1 ")
  expect report.contains("""
    ------------------------------------

                                     Any start          Later       Cost
    Buses, at the fewest                1 (A2)         1 (B1)          0
    Average move, within 2 buses  0.0 min (A1)  22.5 min (B1)  +22.5 min

    Routes that set the peak
    """)
}

// One bus will do if Ash High starts 25 minutes after Oak, which only the B plans' 8:32 allows.
test "an A plan that comes from a B plan leaves a school with no routes alone" {
  schools = """
    Ash High,high,300,8:00,6:30,8:00,8:34
    Oak,elementary,100,8:07,6:30,8:07,8:07
    Walk High,high,900,7:30,6:30,7:15,9:00
    """
  mornings_only = town_of(
    schools,
    "ash-am,Ash High,morning,20\noak-am,Oak,morning,20",
    "Oak,ash-am,5\nAsh High,oak-am,5",
  )

  expect run_town(mornings_only, "--high-school-start 8:32").stdout.contains("""
    Start times  Today    A1    A2
    Ash High      8:00  same  8:32
    Oak           8:07  same  same
    Walk High     7:30  same  same
    """)
  expect run_town(linked_town(schools, walkers: ["Walk High"]), "--high-school-start 8:32")
    == recorded.a_plan_from_a_b_plan.printed()
}

test "a half day is planned as one rush" {
  expect run_town(two_schools_but("8:00,6:30", "8:00,0:30")).stdout
    .contains("A1 needs 4 buses for the day.\n  The day's peak:\n")
}

// Two routes lead to Hub and two lead away from it, but only one bus can go that way.
test "says when the peak doesn't account for every bus" {
  town = town_of(
    """
      Early,middle,100,7:30,6:00,7:30,7:30
      Middle,middle,100,8:00,6:00,8:00,8:00
      Late,middle,100,8:30,6:00,8:30,8:30
      """,
    """
      E1,Early,morning,20
      E2,Early,morning,20
      Hub,Middle,morning,20
      L1,Late,morning,20
      L2,Late,morning,20
      """,
    "Early,Hub,5\nHub,L1,5\nHub,L2,5",
  )

  peak = """
    A1 needs 3 buses for the morning and 0 buses for the afternoon.
      The morning's peak:
        Late: L1, L2
        That leaves 1 bus due to travel times that are missing, or longer than going by way of another route.
    """
  rest = recorded.hub_without_its_peak.printed()
  expect run_town(town) == CommandResult { stdout: "{rest.stdout}\n{peak}\n" }
}
