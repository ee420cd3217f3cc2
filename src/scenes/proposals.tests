// A board's own proposal, which is plan P1.
import server/scenarios { CommandResult }
import ../samples { two_schools_with }
import ./command { linked_town, messages, refusal, run_town }
import ./recorded
import ./wording {
  all_tried, changes_least, csv_headings, no_high_schools, none_gets_by, not_priced,
}

with scenarios

// A2 needs two buses too, and moves students 0.7 minutes on average.
test "prices a proposal, even where another plan does better" {
  schools = """
    Ash High,high,410,7:45,6:30,7:30,8:40,8:35
    Birch,middle,230,8:00,6:30,7:30,8:30,
    Oak,elementary,100,8:05,6:30,7:45,8:40,8:10
    """
  run = run_town(linked_town(schools, ["proposed_start"]))
  expect run.stdout.contains("\nP1        2       -1        2       510  28.4 min ")
  expect run == recorded.beaten_proposal.printed()
}

// The 25 minutes between these starts are just enough for one bus.
test "a proposal may be at any minute, whatever the step" {
  schools = """
    Elm,elementary,300,8:00,6:30,7:45,8:30,7:58
    Oak,elementary,100,8:10,6:30,7:45,8:40,8:23 AM
    """
  run = run_town(linked_town(schools, ["proposed_start"]), "--step 30")
  expect run.stdout.contains("\nP1        1 ")
  expect run == recorded.proposal_at_odd_minutes.printed()
}

test "the line on combinations gives the step, unless it's a minute" {
  schools = """
    Elm,elementary,300,8:00,6:30,7:58,8:00,7:58
    Oak,elementary,100,8:10,6:30,8:10,8:24,8:23
    """
  town = linked_town(schools, ["proposed_start"])
  report = run_town(town, "--drivers 1").stdout
  expect report.contains("\nP1        1 ")
  expect report.contains("{none_gets_by("1 bus")}\n{all_tried(5)}\n")
  expect run_town(town, "--drivers 1 --step 1").stdout
    .contains("{changes_least("1 bus", "A2")}\nEvery combination of start times was tried.\n")
}

test "gives a proposal's tiers" {
  schools = """
    Ash High,high,410,7:45,6:30,7:30,8:40,campus,7:50
    Birch,middle,230,7:45,6:30,7:30,8:15,campus,7:50
    Oak,elementary,100,8:05,6:30,8:00,8:20,,8:15
    """
  run = run_town(linked_town(schools, ["tier_group", "proposed_start"]), "--tiers 2")
  expect run.stdout.contains("\nP1's tiers: 7:50 (2 schools), 8:15 (1 school)\n")
  expect run == recorded.proposal_in_tiers.printed()
}

test "a blank column is no proposal" {
  schools = """
    Elm,elementary,300,8:00,6:30,7:45,8:30,
    Oak,elementary,100,8:10,6:30,7:45,8:40,
    """
  town = linked_town(schools, ["proposed_start"])
  expect run_town(town, "--show P1") == refusal(2, "there's no plan P1")
  expect run_town(town) == recorded.no_proposal.printed()
}

test "a proposal doesn't count toward --plans, and isn't held to --drivers" {
  expect run_town(two_schools_with("proposed_start", "7:30", ""), "--plans 3 --drivers 1 --show A9")
    == refusal(2, "there's no plan A9, only A1, A2, B1, B2, P1")
}

test "shows a proposal bus by bus" {
  schools = """
    Elm,elementary,300,8:00,6:30,7:45,8:30,
    Oak,elementary,100,8:10,6:30,7:45,8:40,8:25
    """
  expect run_town(linked_town(schools, ["proposed_start"]), "--show P1") == CommandResult {
    stdout: """
      Plan P1 needs 1 bus.

      School  Today  First bell  Last bell
      Elm      8:00        8:00      14:30
      Oak      8:10        8:25      14:55

      Bus  Route   School    Drive  Begins   Ends  Peak
        1  elm-am  Elm                7:30   7:50
           oak-am  Oak       5 min    7:55   8:15  yes
           elm-pm  Elm     120 min   14:30  14:50
           oak-pm  Oak       5 min   14:55  15:15  yes

      """,
  }
}

// At this effort, the A and B plans would go through a hundred million combinations.
test "--show P1 doesn't wait for the other plans" {
  schools = """
    Ash High,high,410,7:45,6:30,7:15,9:00,8:51
    Birch,middle,230,8:00,6:30,7:15,9:00,7:36
    Elm,elementary,300,8:00,6:30,7:30,9:15,
    Oak,elementary,100,8:05,6:30,7:30,9:15,8:26
    """
  town = linked_town(schools, ["proposed_start"])
  options = "--step 1 --effort 1000 --show P1"
  expect run_town(town, options) == CommandResult {
    stdout: """
      Plan P1 needs 2 buses.

      School    Today  First bell  Last bell
      Ash High   7:45        8:51      15:21
      Birch      8:00        7:36      14:06
      Elm        8:00        8:00      14:30
      Oak        8:05        8:26      14:56

      Bus  Route     School      Drive  Begins   Ends  Peak
        1  birch-am  Birch                7:06   7:26  yes
           oak-am    Oak         5 min    7:56   8:16
           elm-pm    Elm       120 min   14:30  14:50  yes
           oak-pm    Oak         5 min   14:56  15:16
        2  elm-am    Elm                  7:30   7:50  yes
           ash-am    Ash High    5 min    8:21   8:41
           birch-pm  Birch     120 min   14:06  14:26  yes
           ash-pm    Ash High    5 min   15:21  15:41

      """,
  }

  expect run_town(town, "{options} --csv").stdout.contains("\nP1,1,birch-am,")

  too_late = linked_town(schools.replace("8:51", "9:01"), ["proposed_start"])
  expect run_town(too_late, options) == refusal(
    2,
    "{not_priced}\nAsh High's start of 9:01 is outside its allowed range.\nthere's no plan P1",
  )
  expect run_town(linked_town(schools, ["notes"]), options) == refusal(2, "there's no plan P1")
}

test "a proposal comes last in the CSV" {
  schools = """
    Elm,elementary,300,8:00,6:30,7:45,8:30,7:45
    Oak,elementary,100,8:10,6:30,7:45,8:40,8:15
    Pine,middle,50,8:20,6:30,8:00,8:45,8:33
    """
  town = linked_town(schools, ["proposed_start"], walkers: ["Pine"])
  others = """
    A1,1,elm-am,morning,Elm,8:00,14:30,,7:30,7:50,yes
    A1,1,oak-pm,afternoon,Oak,8:10,14:40,120,14:40,15:00,yes
    A1,2,oak-am,morning,Oak,8:10,14:40,,7:40,8:00,yes
    A1,2,elm-pm,afternoon,Elm,8:00,14:30,120,14:30,14:50,yes
    A1,,,,Pine,8:20,14:50,,,,
    A2,1,elm-am,morning,Elm,8:00,14:30,,7:30,7:50,no
    A2,1,oak-am,morning,Oak,8:25,14:55,5,7:55,8:15,yes
    A2,1,elm-pm,afternoon,Elm,8:00,14:30,120,14:30,14:50,no
    A2,1,oak-pm,afternoon,Oak,8:25,14:55,5,14:55,15:15,yes
    A2,,,,Pine,8:20,14:50,,,,
    """
  p1 = """
    P1,1,elm-am,morning,Elm,7:45,14:15,,7:15,7:35,no
    P1,1,oak-am,morning,Oak,8:15,14:45,5,7:45,8:05,yes
    P1,1,elm-pm,afternoon,Elm,7:45,14:15,120,14:15,14:35,no
    P1,1,oak-pm,afternoon,Oak,8:15,14:45,5,14:45,15:05,yes
    P1,,,,Pine,8:33,15:03,,,,
    """
  stderr = messages(no_high_schools)
  expect run_town(town, "--csv")
    == CommandResult { stdout: "{csv_headings}\n{others}\n{p1}\n", stderr }
  expect run_town(town, "--csv --show p1")
    == CommandResult { stdout: "{csv_headings}\n{p1}\n", stderr }
}

// Fir's cell is blank, and its start today isn't allowed.
test "a proposal that breaks the rules gets reasons and no plan" {
  schools = """
    Ash High,high,410,7:45,6:30,7:30,8:40,campus,8:41
    Birch,middle,230,7:45,6:30,7:30,8:40,campus,8:40
    Oak,elementary,100,8:05,6:30,6:45,8:20,,6:59
    Fir,middle,100,7:55,6:30,8:00,8:10,,
    Hill Academy,other,80,8:17,6:30,8:17,8:17,exempt,0:05
    """
  town = linked_town(schools, ["tier_group", "proposed_start"])
  without_it = linked_town(schools, ["tier_group", "ignored"])
  options = "--tiers 3 --step 15"
  reasons = """
    {not_priced}
    Ash High's start of 8:41 is outside its allowed range.
    Oak's start of 6:59 means a pickup before 6:30.
    Fir's start of 7:55 is outside its allowed range.
    Hill Academy's start of 0:05 is outside its allowed range.
    It splits group campus.
    It has 4 tiers, but each plan has at most 3.
    """
  section = "P. The proposal\n---------------\n\n{reasons}\n\n"
  expect run_town(town, options) == CommandResult {
    stdout: run_town(without_it, options).stdout
      .replace("Routes that set", "{section}Routes that set"),
  }

  stderr = messages(reasons)
  expect run_town(town, "{options} --csv")
    == CommandResult { stdout: run_town(without_it, "{options} --csv").stdout, stderr }
  expect run_town(town, "{options} --show A1").stderr == ""
  shown = run_town(town, "{options} --show {each("P1", "p1", "P1 --csv")}")
  expect shown.exit_code == 2 and shown.stdout == ""
  expect shown.stderr.starts_with("{stderr}bells: there's no plan ")
}

test "the report gives every reason for refusing a proposal" {
  schools = """
    Ash High,high,410,7:45,6:30,7:30,8:40,campus,8:41
    Birch,middle,230,7:45,6:30,7:30,8:40,campus,8:40
    Oak,elementary,100,8:05,6:30,6:45,8:20,,6:59
    """
  expect run_town(linked_town(schools, ["tier_group", "proposed_start"]), "--tiers 2")
    == recorded.refused_proposal.printed()
}
