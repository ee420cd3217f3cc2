import ./district { School }
import ./model
import ./obstacle
import ./samples { grouped_district, policy }

test "visits just the plans that the model allows, once each" {
  var odd_tiers = 0
  for seed in 0..400 {
    var district = grouped_district(seed)
    district.policy.tier_limit = if seed % 5 == 0 { none } else { seed % 5 }
    high_school_start = if seed % 3 == 0 { 482 } else { 0 }
    obstacle.check(district, high_school_start) catch _ { continue }
    var plans = List<List<Int>>()
    visit_all(district, Choices(district, high_school_start, 15), starts => plans.push(copy starts))
    expect (seed, plans.sorted())
      == (seed, model.every_plan(district, high_school_start, 15).sorted())
    expect not plans.is_empty()

    todays = district.starts_today()
    if plans.any(starts => starts.any(start => start % 15 != 0 and not todays.has(start))) {
      odd_tiers += 1
    }
  }

  expect odd_tiers >= 10
}

// Five schools have 12 starts each, which makes 248,832 combinations.
test "a district that's small without a limit on tiers is small with one" {
  schools = [481, 482, 483, 484, 486].map(start_today => School {
    name: "S",
    level: :other,
    students: 100,
    start_today,
    day_length: 390,
    earliest_start: 460,
    latest_start: 510,
  })

  var district = District { schools, routes: [], travel: [], policy }
  district.policy.tier_limit = if each(false, true) { each(3, 5) } else { none }
  expect are_few(district, Choices(district, 0, 5), 250_000)
  expect not are_few(district, Choices(district, 0, 1), 250_000)
}
