import ./input
import ./samples { policy, two_schools, two_schools_with }

fn town() -> District { input.parse(two_schools(), policy) }

fn bus_for_each_route() -> List<List<Size>> { [[0], [1], [2], [3], [4], [5]] }

test "a plan has each bell and each trip" {
  plan = Plan.new(town(), any_time, [450, 495], [[0, 2, 3], [1, 4], [5]])
  expect plan.bells == [Bells { start: 450, end: 870 }, Bells { start: 495, end: 885 }]
  expect plan.buses[0] == [
    Trip { route: 0, begins: 400, ends: 440 },
    Trip { route: 2, begins: 460, ends: 485 },
    Trip { route: 3, begins: 870, ends: 910 },
  ]
}

test "a connection may have no time to spare, but can't be a minute short" {
  chains: List<List<Size>> = [[0, 2], [1], [3], [4], [5]]
  expect Plan.new(town(), any_time, [450, 485], chains).buses.size == 5
  expect Plan.new(town(), any_time, [450, 484], chains) fails :connection
}

test "a connection needs a travel time" {
  var district = town()
  district.travel[0][2] = none
  expect Plan.new(district, any_time, [450, 540], [[0, 2], [1], [3], [4], [5]]) fails :connection
}

test "a route can't be left out or run twice" {
  expect Plan.new(town(), any_time, [480, 480], [[0], [1], [2], [3], [4]]) fails :route_coverage
  expect Plan.new(
    town(),
    any_time,
    [480, 480],
    [[0, 3], [1], [2], [3], [4], [5]],
  ) fails :route_coverage
}

test "a school starts within its range, and a high school no earlier than was asked" {
  expect Plan.new(town(), any_time, [480, each(449, 541)], bus_for_each_route()) fails :start_time
  expect Plan.new(town(), 510, [509, 480], bus_for_each_route()) fails :start_time
  expect Plan.new(town(), 510, [510, each(450, 540)], bus_for_each_route()).buses.size == 6
}

test "a pickup may be at the earliest time, but not a minute before" {
  expect Plan.new(town(), any_time, [440, 480], bus_for_each_route()).buses[0][0].begins == 390
  expect Plan.new(town(), any_time, [439, 480], bus_for_each_route()) fails :early_pickup
}

test "a group can't be split" {
  campus = input.parse(two_schools_with("tier_group", "campus", "campus"), policy)
  expect Plan.new(campus, any_time, [480, 481], bus_for_each_route()) fails :split_group
  expect Plan.new(campus, any_time, [481, 481], bus_for_each_route()).bells[1].end == 481 + 390

  (first, second) = each(("campus", "annex"), ("", ""), ("exempt", "exempt"))
  apart = input.parse(two_schools_with("tier_group", first, second), policy)
  expect Plan.new(apart, any_time, [480, 481], bus_for_each_route()).buses.size == 6
}

test "a plan can't have a tier too many, and an exempt school is in none" {
  var district = town()
  district.policy.tier_limit = 1
  expect Plan.new(district, any_time, [480, 481], bus_for_each_route()) fails :too_many_tiers
  expect Plan.new(district, any_time, [481, 481], bus_for_each_route()).buses.size == 6
  if each(true, false) {
    district.policy.tier_limit = 2
  } else {
    district.schools[1].group = :exempt
  }

  expect Plan.new(district, any_time, [480, 481], bus_for_each_route()).buses.size == 6
}
