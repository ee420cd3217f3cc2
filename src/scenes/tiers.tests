// Runs with --tiers.
import server/scenarios
import ../samples { two_schools, two_schools_with }
import ./command { linked_town, messages, opening, refusal, run_town, town_of }
import ./recorded
import ./wording { no_b_plans, tiers_today, too_few_tiers }

with scenarios

test "plans in tiers, and lists each plan's" {
  schools = """
    Ash High,high,410,7:45,6:30,7:30,8:40,
    Birch,middle,230,8:00,6:30,7:30,8:30,
    Oak,elementary,100,8:05,6:30,7:45,8:40,
    """
  town = linked_town(schools, ["tier_group"])
  run = run_town(town, "--tiers 2")
  expect run.stdout.contains("\nA2's tiers: 7:45 (1 school), 8:10 (2 schools)\n")
  expect run == recorded.three_schools_in_two_tiers.printed()
  expect run_town(town, "--tiers 2 --show A2").stdout
    .contains("\nOak        8:05        8:10      14:40\n")
  expect run_town(town, "--tiers 2 --csv").stdout.contains(",oak-am,morning,Oak,8:10,14:40,")
}

// Elm starts at 7:52 today. Birch and Pine share only 8:22 to 8:24.
test "a tier may have one school's start from today, or the first minute that suits them all" {
  schools = """
    Elm,elementary,300,7:52,6:30,7:45,8:00,
    Oak,elementary,100,8:00,6:30,7:45,8:00,
    Birch,middle,200,8:20,6:30,8:15,8:24,
    Pine,middle,150,8:30,6:30,8:22,8:35,
    """
  run = run_town(linked_town(schools, ["tier_group"]), "--tiers 2")
  expect run.stdout.contains("\nA1's tiers: 7:52 (2 schools), 8:22 (2 schools)\n")
  expect run == recorded.tiers_at_odd_minutes.printed()
}

// Oak's tier may be at 7:47 only while Elm is in it, since 8:00 would suit Oak alone.
test "a school doesn't go back to today's start if its tier's time depends on it" {
  schools = "Elm,elementary,200,7:20,6:30,7:15,7:49\nOak,elementary,500,7:21,6:30,7:47,8:20"
  expect run_town(town_of(schools, "oak-am,Oak,morning,20"), "--tiers 2 --step 30").stdout
    .contains("A1's tiers: 7:47 (2 schools)\n")
  expect run_town(linked_town(schools, walkers: ["Elm"]), "--tiers 2 --step 30")
    == recorded.tier_that_depends_on_a_school.printed()
}

test "an exempt school is in no tier, and a school with no routes is in one" {
  schools = """
    Elm,elementary,300,8:00,6:30,7:45,8:30,
    Hill Academy,other,80,8:17,6:30,8:17,8:17,Exempt
    Oak,elementary,100,8:10,6:30,7:45,8:30,
    """
  run = run_town(linked_town(schools, ["tier_group"], walkers: ["Oak"]), "--tiers 1")
  expect run.stdout.contains("""
    Elm            8:00  same  7:50
    Hill Academy   8:17  same  same
    Oak            8:10  8:00  7:50
    """)
  expect run == recorded.one_tier_and_an_exempt_school.printed()
}

test "counts one tier, or none if every school is exempt" {
  expect opening(two_schools(), "--tiers 3").ends_with("\n{tiers_today("1 tier", 3)}")
  town = two_schools_with("tier_group", "exempt", "EXEMPT")
  report = run_town(town, "--tiers 1").stdout
  expect report.contains("\n{tiers_today("0 tiers", 1)}\n\n")
  expect report.contains("\n\nA1's tiers: none\nA2's tiers: none\n\n")

  // They have the same choices as before, so the high school is still late in the B plans.
  expect run_town(town, "--tiers 1 --csv") == run_town(town, "--csv")
  expect report.contains("North High    8:00  8:30  8:30\n")
}

// Oak's long route keeps it from starting before 7:50.
test "says how many tiers it takes, if that's more than were asked for" {
  town = town_of(
    "Oak,elementary,100,8:00,6:30,7:30,8:15\nElm,elementary,300,7:30,6:30,7:30,7:45",
    "elm-am,Elm,morning,20\noak-am,Oak,morning,40",
  )

  expect run_town(town, "--tiers 1", earliest_pickup: "7:00")
    == refusal(1, too_few_tiers(2, "Oak, Elm"))
  expect run_town(town, "--tiers 1", earliest_pickup: "6:55").exit_code == 0
}

test "says that the B plans would take more tiers" {
  schools = """
    Elm,elementary,300,7:30,6:30,7:30,7:40,west
    Ash High,high,410,8:00,6:30,8:00,8:40,
    Oak,elementary,100,7:35,6:30,7:30,8:10,west
    Birch,middle,230,8:05,6:30,8:00,8:15,
    """
  town = linked_town(schools, ["tier_group"])
  reason = "{no_b_plans}\n{too_few_tiers(3, "group west, Ash High, Birch")}"
  expect run_town(town, "--tiers 2 --csv").stderr == messages(reason)
  expect run_town(town, "--tiers 2") == recorded.too_few_tiers_for_b_plans.printed()
}
