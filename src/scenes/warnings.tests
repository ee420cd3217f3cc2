// The warnings of travel times that are missing, and of those that are assumed.
import server/scenarios
import ../input { Files }
import ../samples { two_schools }
import ./command { messages, opening, run_town, town_of }
import ./wording { midday_trips, missing_trips, no_high_schools, today }

with scenarios

fn lacking_a_time() -> Files {
  Files { ..two_schools(), travel: two_schools().travel.replace("North High,O1-am,10\n", "") }
}

// oak-am ends at 8:50. `elm` has Elm's start, the length of its day and its range.
fn half_day(elm: Str, travel: Str = "") -> Files {
  town_of(
    "Oak,elementary,200,9:00,6:30,9:00,9:00\nElm,other,40,{elm}",
    "oak-am,Oak,morning,20\nelm-pm,Elm,afternoon,25",
    travel,
  )
}

test "points out missing travel times" {
  expect opening(lacking_a_time()).ends_with(missing_trips("2 pairs", "N1-am to O1-am"))
}

test "warns of missing travel times beside a timetable" {
  run = run_town(lacking_a_time(), each("--csv", "--show A1", "--show A1 --csv"))
  expect run.exit_code == 0
  expect run.stderr == messages(missing_trips("2 pairs", "N1-am to O1-am"))
}

// The bus that takes the early class home at 11:00 could bring the late one in, if it had a time.
test "points out a missing travel time from an afternoon route to a morning one" {
  schools = "Early,elementary,40,8:00,3:00,8:00,8:00\nLate,elementary,40,12:30,3:00,12:30,12:30"
  routes = "E-pm,Early,afternoon,30\nL-am,Late,morning,30"
  expect opening(town_of(schools, routes)).ends_with(missing_trips("1 pair", "E-pm to L-am"))
  expect opening(town_of(schools, routes, "E-pm,L-am,10")) == today(2, 2, "1 bus")
}

test "warns that the assumed midday trip may cost a bus" {
  town = half_day("7:45,3:00,7:45,7:45")
  warning = midday_trips("120 minutes", "1 pair", "oak-am to elm-pm")
  expect opening(town) == "{today(2, 2, "2 buses")}\n{warning}"
  expect run_town(town).stderr == ""
  expect opening(town, "--midday-travel 115") == today(2, 2, "1 bus")
  expect opening(half_day("7:45,3:00,7:45,7:45", "Oak,Elm,130")) == today(2, 2, "2 buses")
}

test "warns of the assumed midday trip beside a timetable" {
  (options, more) = each(("--show A1", ""), ("--csv", no_high_schools))
  run = run_town(half_day("7:45,3:00,7:45,7:45"), options)
  expect run.exit_code == 0 and not run.stdout.contains("midday")
  expect run.stderr
    == messages(midday_trips("120 minutes", "1 pair", "oak-am to elm-pm")) + messages(more)
}

test "a midday trip counts if some start leaves it from no time to less than is assumed" {
  (elm, assumed, counts) = each(
    ("7:45,3:00,7:45,7:45", 116, true),
    ("7:50,1:00,7:50,7:50", 1, true),
    ("7:50,1:00,7:50,7:50", 0, false),
    ("7:49,1:00,7:49,7:49", 120, false),  // elm-pm begins before oak-am ends.
    ("7:45,3:00,8:00,8:30", 120, true),   // Only today's start is tight.
    ("7:40,1:07,7:40,7:45", 1, true),     // Only 7:43 is, which isn't a multiple of the step.
    ("7:00,1:00,9:00,9:30", 30, false),   // Only starts between today's and the range are.
  )

  minutes = if assumed == 1 { "1 minute" } else { "{assumed} minutes" }
  text = opening(half_day(elm), "--midday-travel {assumed}")
  expect text.lines().filter(line => line.contains("midday")).join("")
    == if counts { midday_trips(minutes, "1 pair", "oak-am to elm-pm") } else { "" }
}

// However wide its range, Elm's afternoon route begins 190 minutes after its morning one ends.
test "a school's own routes share a start in the midday warning" {
  town = town_of("Elm,other,40,8:00,3:00,7:30,9:30", "am,Elm,morning,20\npm,Elm,afternoon,20")
  expect not opening(town, "--midday-travel 190").contains("midday")
  expect opening(town, "--midday-travel 191")
    .ends_with(midday_trips("191 minutes", "1 pair", "am to pm"))
}

test "the midday warning names the first pair in routes.csv, and ends the paragraph" {
  two_pairs = town_of(
    "Oak,elementary,200,9:00,6:30,9:00,9:00\nElm,other,40,8:00,3:00,7:45,8:00",
    "oak-2,Oak,morning,20\noak-1,Oak,morning,30\nelm-pm,Elm,afternoon,25",
    "Oak,oak-1,5\nOak,oak-2,5",
  )

  expect opening(two_pairs).lines()[1..]
    == [midday_trips("120 minutes", "2 pairs", "oak-2 to elm-pm")]

  three_remarks = town_of(
    "Oak,elementary,200,9:00,6:30,9:00,9:00\nElm,other,40,8:00,3:00,7:45,7:55",
    "oak-am,Oak,morning,20\noak-pm,Oak,afternoon,30\nelm-pm,Elm,afternoon,25",
  )

  expect opening(three_remarks).lines()[1..] == [
    "Elm moves in every plan: 8:00 is outside its allowed range.",
    missing_trips("2 pairs", "oak-pm to elm-pm"),
    midday_trips("120 minutes", "1 pair", "oak-am to elm-pm"),
  ]
}
