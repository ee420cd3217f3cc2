import random
import ./district { Policy, Route, School }
import ./plan { any_time }
import ./samples { policy }

// Five schools have 12 starts each, which makes 248,832 combinations.
test "a district that's small without a limit on tiers is small with one" {
  schools = [481, 482, 483, 484, 486].map(start_today => School {
    name: "S",
    level: :other,
    students: 100,
    start_today,
    day_length: 390,
    earliest_start: 460,
    latest_start: 510,
  })

  var district = District { schools, routes: [], travel: [], policy }
  district.policy.tier_limit = if each(false, true) { each(3, 5) } else { none }
  expect can_try_all(district, Choices(district, any_time, 5), Limits(1))
  expect not can_try_all(district, Choices(district, any_time, 1), Limits(1))
}

// Four groups may start from 7:45 to 9:00, and have any share of the routes. They may be anywhere
// among the other schools, which are fixed at five odd times.
fn district_with_odd_starts(edit rng: random.Rng) -> District {
  var schools = List.filled_by(13 + rng.below(20), index => {
    start = if index < 8 { 465 } else { [470, 485, 490, 500, 515][index % 5] }
    School {
      name: "S{index}",
      level: :other,
      students: 100,
      start_today: start,
      day_length: if rng.chance(0.03) { 120 } else { 390 },
      earliest_start: start,
      latest_start: if index < 8 { 540 } else { start },
      group: if index < 8 { :named("g{index % 4}") } else { :ungrouped },
    }
  })

  rng.shuffle(edit schools)
  routes = List.filled_by(20 + rng.below(900), index => Route {
    name: "R{index}",
    school: rng.below(schools.size),
    period: if rng.chance(0.5) { :morning } else { :afternoon },
    minutes: 15 + rng.below(25),
  })

  travel = routes.map(_ => List<u16?>.filled_by(routes.size, _ => u16(3 + rng.below(30))))
  District { schools, routes, travel, policy: Policy { ..policy, tier_limit: 6 + rng.below(4) } }
}

// The groups have 1,296 combinations of their own, and up to 14,641 with the other schools' starts.
test "with tiers, every combination is tried if that's quick, and not if it's slow" {
  set_time_limit(120s)
  limits = Limits { combinations: 1300, combinations_with_shared_starts: 26_000, work: 208_000_000 }
  var quick = 0, slow = 0
  for seed in 0..20 {
    var rng = random.new(seed)
    district = district_with_odd_starts(edit rng)
    choices = Choices(district, any_time, 15)
    var fleet = Fleet(district, choices.by_school)
    combinations.visit_all(district, choices, starts => {
      if work_done(fleet) > 2 * limits.work { return }
      fleet.move_all(starts)
      _ = fleet.need()
    })

    if work_done(fleet) < limits.work / 2 {
      expect (seed, can_try_all(district, choices, limits)) == (seed, true)
      quick += 1
    } else if work_done(fleet) > 2 * limits.work {
      expect (seed, can_try_all(district, choices, limits)) == (seed, false)
      slow += 1
    }
  }

  expect quick >= 3 and slow >= 3
}
