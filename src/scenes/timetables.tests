// Plans that are printed in full, by --show and --csv.
import server/scenarios { CommandResult }
import ../input { Files }
import ../samples { two_schools }
import ./command { linked_town, refusal, run_town, three_schools, town_of }
import ./wording { csv_headings }

with scenarios

// With these times, only one way to chain plan B1's routes has the least driving.
fn with_midday_travel() -> Files {
  rows = "Oak,Oak,20\nN2-am,N2-pm,0\nO1-pm,N2-pm,12"
  Files { ..two_schools(), travel: "{two_schools().travel}\n{rows}" }
}

test "shows one plan bus by bus" {
  expect run_town(with_midday_travel(), "--show b1") == CommandResult {
    stdout: """
      Plan B1 needs 3 buses.

      School      Today  First bell  Last bell
      North High   8:00        8:30      15:30
      Oak          8:00        8:00      14:30

      Bus  Route  School       Drive  Begins   Ends  Peak
        1  O1-am  Oak                   7:25   7:50  yes
           O1-pm  Oak         20 min   14:30  14:55
           N1-pm  North High  10 min   15:30  16:10
        2  N1-am  North High            7:40   8:20  yes
        3  N2-am  North High            7:50   8:20  yes
           N2-pm  North High   0 min   15:30  16:00

      """,
  }
}

test "writes plans as CSV" {
  expect run_town(with_midday_travel(), "--show B1 --csv") == CommandResult {
    stdout: """
      {csv_headings}
      B1,1,O1-am,morning,Oak,8:00,14:30,,7:25,7:50,yes
      B1,1,O1-pm,afternoon,Oak,8:00,14:30,20,14:30,14:55,no
      B1,1,N1-pm,afternoon,North High,8:30,15:30,10,15:30,16:10,no
      B1,2,N1-am,morning,North High,8:30,15:30,,7:40,8:20,yes
      B1,3,N2-am,morning,North High,8:30,15:30,,7:50,8:20,yes
      B1,3,N2-pm,afternoon,North High,8:30,15:30,0,15:30,16:00,no

      """,
  }

  expect run_town(with_midday_travel(), "--csv").stdout.lines().size == 1 + 4 * 6
}

test "the CSV gives the bells of schools that have no routes" {
  town = town_of(
    """
      Ash High,high,300,7:30,7:00,7:30,8:30
      Oak,elementary,100,8:00,6:30,8:00,8:00
      Fir,middle,150,8:15,6:45,8:15,8:15
      """,
    "oak-am,Oak,morning,20\noak-pm,Oak,afternoon,20",
  )

  a1 = """
    A1,1,oak-am,morning,Oak,8:00,14:30,,7:30,7:50,yes
    A1,1,oak-pm,afternoon,Oak,8:00,14:30,120,14:30,14:50,yes
    A1,,,,Ash High,7:30,14:30,,,,
    A1,,,,Fir,8:15,15:00,,,,
    """
  b1 = """
    B1,1,oak-am,morning,Oak,8:00,14:30,,7:30,7:50,yes
    B1,1,oak-pm,afternoon,Oak,8:00,14:30,120,14:30,14:50,yes
    B1,,,,Ash High,8:30,15:30,,,,
    B1,,,,Fir,8:15,15:00,,,,
    """
  expect run_town(town, "--csv") == CommandResult { stdout: "{csv_headings}\n{a1}\n{b1}\n" }
  expect run_town(town, "--show B1 --csv") == CommandResult { stdout: "{csv_headings}\n{b1}\n" }
}

test "lists the plans when asked for one that isn't there" {
  expect run_town(two_schools(), "--show A9")
    == refusal(2, "there's no plan A9, only A1, A2, B1, B2")
  expect run_town(linked_town(three_schools), "--show A9")
    == refusal(2, "there's no plan A9, only A1, A2, A3, B1, B2")
}
