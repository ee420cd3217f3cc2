import ./model
import ./obstacle
import ./plan { any_time }
import ./samples { grouped_district }

test "visits just the plans that the model allows, once each" {
  var odd_tiers = 0
  for seed in 0..400 {
    var district = grouped_district(seed)
    district.policy.tier_limit = if seed % 5 == 0 { none } else { seed % 5 }
    high_school_start = if seed % 3 == 0 { 482 } else { any_time }
    obstacle.check(district, high_school_start) catch _ { continue }
    var plans = List<List<Int>>()
    visit_all(district, Choices(district, high_school_start, 15), starts => plans.push(copy starts))
    expect (seed, plans.sorted())
      == (seed, model.every_plan(district, high_school_start, 15).sorted())
    expect not plans.is_empty()

    todays = district.starts_today()
    if plans.any(starts => starts.any(start => start % 15 != 0 and not todays.has(start))) {
      odd_tiers += 1
    }
  }

  expect odd_tiers >= 10
}
