// Groups of schools that share a first bell.
import server/scenarios
import ./command { linked_town, messages, refusal, run_town }
import ./recorded
import ./wording { cannot_start, ends_too_early, no_b_plans, no_common_start }

with scenarios

const campus_that_ends_early = """
  Ash High,high,410,7:45,6:30,7:30,8:40,campus
  Birch,middle,230,7:45,6:30,7:30,8:15,campus
  Oak,elementary,100,8:05,6:30,8:00,8:20,
  """

// Ash High and Birch start apart today.
test "keeps a group on one bell" {
  schools = """
    Ash High,high,410,7:45,6:30,7:30,8:40,campus
    Oak,elementary,100,8:05,6:30,7:45,8:40,
    Birch,middle,230,7:55,6:30,7:30,8:40,campus
    """
  run = run_town(linked_town(schools, ["tier_group"]))
  expect run.stdout.contains("""
    Ash High      7:45  same  same
    Oak           8:05  same  8:10
    Birch         7:55  7:45  7:45
    """)
  expect run == recorded.campus_on_one_bell.printed()
}

test "names each group that has no common start, unless a school has no start" {
  schools = """
    Elm,elementary,300,7:30,6:30,7:30,7:40,west
    Ash High,high,410,8:00,6:30,8:00,8:40,east
    Fir,middle,230,8:05,6:30,8:00,8:15,north
    Birch,middle,230,7:45,6:30,7:30,7:59,east
    Oak,elementary,100,8:00,6:30,7:41,8:10,west
    Pine,middle,230,8:15,6:30,8:15,8:30,north
    """
  town = linked_town(schools, ["tier_group"])
  expect run_town(town, each("", "--csv"))
    == refusal(1, "{no_common_start("west")}\n{no_common_start("east")}")
  expect run_town(town, earliest_pickup: "7:15")
    == refusal(1, cannot_start("Elm", "7:45", "7:15", "7:40"))
}

test "says that a group rules out the B plans" {
  town = linked_town(campus_that_ends_early, ["tier_group"])
  reason = "{no_b_plans}\n{no_common_start("campus")}"
  expect run_town(town).stdout.contains("-\n\n{reason}\n\nRoutes that set")
  expect run_town(town, "--csv").stderr == messages(reason)
  expect run_town(town, "--high-school-start 8:41 --csv").stderr
    == messages(ends_too_early("Ash High", "8:40"))
}

test "a group that rules out the B plans is named before any count of tiers" {
  run = run_town(linked_town(campus_that_ends_early, ["tier_group"]), "--tiers 2")
  expect run.stdout.contains("\n{no_b_plans}\n{no_common_start("campus")}\n\n")
  expect run == recorded.campus_that_ends_early.printed()
}

test "two group names that differ only in case are refused" {
  schools = """
    Elm,elementary,300,8:00,6:30,7:45,8:30,Campus
    Oak,elementary,100,8:10,6:30,7:45,8:40,campus
    """
  expect run_town(linked_town(schools, ["tier_group"]), each("", "--csv", "--show A1", "--show P1"))
    == refusal(2, `schools.csv, line 3: the groups "Campus" and "campus" differ only in case`)
}
