import ./model
import ./obstacle
import ./plan { any_time }
import ./samples { grouped_district }

test "finds a plan that's allowed, which has the least change if the ranges end at round times" {
  has_round_ends = each(false, true)
  for seed in 0..400 {
    var district = grouped_district(seed)
    district.policy.tier_limit = if seed % 5 == 0 { none } else { seed % 5 }
    high_school_start = if seed % 3 > 0 { any_time } else if has_round_ends { 480 } else { 482 }
    for edit school in district.schools {
      if not has_round_ends { break }
      school.earliest_start -= school.earliest_start % 15
      school.latest_start -= school.latest_start % 15
    }

    obstacle.check(district, high_school_start) catch _ { continue }
    starts = find(district, Choices(district, high_school_start, 15))
    plans = model.every_plan(district, high_school_start, 15)
    expect plans.has(starts)
    if has_round_ends or district.policy.tier_limit is none {
      expect plans.all(plan => district.change(plan) >= district.change(starts))
    }
  }
}
