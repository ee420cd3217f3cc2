import random
import ./combinations { try_all }
import ./district { Period, Route, School }
import ./fleet { Fleet }
import ./input
import ./model
import ./obstacle
import ./plan { any_time }
import ./rounds { anneal }
import ./samples { awkward_district, example, grouped_district, policy }

fn choices_for(district: District, step: Int) -> Choices { Choices(district, any_time, step) }

fn outcomes(frontier: Frontier) -> List<(Int, Int)> {
  frontier.trades.map(trade => (Int(trade.buses), trade.change))
}

test "trying everything finds the model's trades" {
  for seed in 0..300 {
    district = awkward_district(seed)
    choices = choices_for(district, 15)
    expect outcomes(try_all(district, choices))
      == model.best_trades(district, model.combinations(choices.by_school))
  }
}

test "trying everything finds the model's trades within a limit on tiers" {
  for seed in 0..200 {
    var district = grouped_district(seed)
    district.policy.tier_limit = 1 + seed % 3
    obstacle.check(district, any_time) catch _ { continue }
    expect outcomes(try_all(district, choices_for(district, 15)))
      == model.best_trades(district, model.every_plan(district, any_time, 15))
  }
}

const five_offers = Aims { offers: 5, drivers: 0, effort: 1 }

// It leaves packing out, which would hide a fault in the walks.
fn budget_of(rounds: Size, steps: Size) -> Budget {
  Budget { rounds, steps_per_walk: steps, steps_per_narrow_walk: steps, steps_per_packing: 0 }
}

test "annealing finds the model's trades in tiny districts" {
  for seed in 0..100 {
    district = awkward_district(seed)
    choices = choices_for(district, 15)
    frontier = anneal(district, choices, five_offers, budget_of(3, 200))
    expect outcomes(frontier) == model.best_trades(district, model.combinations(choices.by_school))
  }
}

test "both ways of searching keep groups together, and find the model's trades" {
  for seed in 0..200 {
    district = grouped_district(seed)
    obstacle.check(district, any_time) catch _ { continue }
    choices = choices_for(district, 15)
    plans = model.every_plan(district, any_time, 15)
    budget = Budget { ..budget_of(3, 200), steps_per_packing: 50 }
    for frontier in [try_all(district, choices), anneal(district, choices, five_offers, budget)] {
      expect (seed, outcomes(frontier)) == (seed, model.best_trades(district, plans))
      expect frontier.trades.all(trade => plans.has(trade.starts))
    }
  }
}

test "annealing finds the model's trades within a limit on tiers" {
  for seed in 0..200 {
    var district = grouped_district(seed)
    district.policy.tier_limit = 1 + seed % 3
    obstacle.check(district, any_time) catch _ { continue }
    plans = model.every_plan(district, any_time, 15)
    budget = Budget { ..budget_of(3, 200), steps_per_packing: 50 }
    frontier = anneal(district, choices_for(district, 15), five_offers, budget)
    expect (seed, outcomes(frontier)) == (seed, model.best_trades(district, plans))
    expect frontier.trades.all(trade => plans.has(trade.starts))
  }
}

test "annealing offers the same trades as trying everything, in the example" {
  set_time_limit(120s)
  var district = input.parse(example(), policy)
  district.policy.tier_limit = if each(false, true) { 3 } else { none }
  choices = choices_for(district, 20)
  annealed = anneal(district, choices, five_offers, budget_of(6, 1000))
  expect annealed.spread(5, 0).map(trade => (trade.buses, trade.change))
    == try_all(district, choices).spread(5, 0).map(trade => (trade.buses, trade.change))
}

test "even after a hasty search, no offer moves a school further than it has to" {
  district = input.parse(example(), policy)
  choices = choices_for(district, 5)
  var fleet = Fleet(district, choices.by_school)
  for offer in anneal(district, choices, five_offers, budget_of(1, 20)).spread(5, 0) {
    for index, school in district.schools {
      fleet.move_all(offer.starts)
      for start in choices.by_school[index] {
        fleet.move(index, start)
        is_nearer = school.change(start) < school.change(offer.starts[index])
        expect not is_nearer or fleet.need().buses > offer.buses
      }
    }
  }
}

// Every school may start from 7:30 to `latest_start`. A morning route takes all but ten minutes of
// `gap`, and so does an afternoon one. Any trip between routes takes ten.
fn uniform_district(route_counts: [Size], gap: Int, latest_start: Int) -> District {
  var schools = List<School>(), routes = List<Route>()
  for school, count in route_counts {
    schools.push(School {
      name: "S{school}",
      level: :other,
      students: 100 * count,
      start_today: 480,
      day_length: 390,
      earliest_start: 450,
      latest_start,
    })

    for period in Period.all {
      routes.grow_by(count, Route { name: "R", school, period, minutes: gap - 10 })
    }
  }

  travel = List.filled(routes.size, List<u16?>.filled(routes.size, 10))
  District { schools, routes, travel, policy }
}

// Three schools each at 7:30, 8:10 and 8:50 need 15 buses.
test "finds three rounds of buses where there's just room for them" {
  set_time_limit(120s)
  district = uniform_district(List<Size>.filled(9, 5), 40, 530)
  found = find_trades(district, choices_for(district, 5), five_offers)
  expect found.frontier.trades.last()?.buses == 15
}

// Each tier's schools have 12 routes a period between them, and no bus has time for more than one
// route a tier. As in a B plan, the last tier's schools may have less of the range.
test "annealing finds the fewest buses in districts that are built from tiers" {
  set_time_limit(120s)
  is_cut_short = each(false, true)
  for seed in 0..30 {
    var rng = random.new(seed), route_counts = List<Size>()
    tiers = 2 + rng.below(3)
    gap = 30 + 5 * rng.below(5)
    for _ in 0..tiers {
      (first, second) = (2 + rng.below(4), 2 + rng.below(4))
      route_counts += [first, second, 12 - first - second]
    }

    latest_start = 450 + (tiers - 1) * gap
    district = uniform_district(route_counts, gap, latest_start)
    var choices = choices_for(district, if rng.chance(0.5) { 5 } else { 1 })
    not_before = if is_cut_short { latest_start - 20 } else { any_time }
    for edit starts in choices.by_school[route_counts.size - 3..] {
      starts.retain(start => start >= not_before)
    }

    frontier =
      anneal(district, choices, five_offers, Budget { ..budget_of(1, 4000), steps_per_walk: 100 })
    expect (seed, frontier.trades.last()?.buses) == (seed, 12)
  }
}

// Each tier's schools have 8 routes a period between them, which all take that tier's time. The
// ranges have just room for a bus to run a route of every tier, and the last tier's schools are the
// high schools.
fn district_of_tiers(route_minutes: [Int], drive: u16, edit rng: random.Rng) -> District {
  var latest_start = 450, members = List<(Size, Size)>()
  for tier, minutes in route_minutes {
    if tier > 0 {
      latest_start += max(route_minutes[tier - 1], minutes) + drive
    }

    (first, second) = (1 + rng.below(3), 1 + rng.below(3))
    members += [(tier, first), (tier, 4 - first), (tier, second), (tier, 4 - second)]
  }

  rng.shuffle(edit members)
  var schools = List<School>(), routes = List<Route>()
  for school, (tier, count) in members {
    schools.push(School {
      name: "S{school}",
      level: if tier == route_minutes.size - 1 { :high } else { :elementary },
      students: 100 * count,
      start_today: 480,
      day_length: 400,
      earliest_start: 450,
      latest_start,
    })

    for period in Period.all {
      routes.grow_by(count, Route { name: "R", school, period, minutes: route_minutes[tier] })
    }
  }

  travel = List.filled(routes.size, List<u16?>.filled(routes.size, drive))
  District { schools, routes, travel, policy }
}

// A plan with 8 buses is built in, and its high schools start last. There may be a better one.
test "late high schools cost no buses where a plan has them last, however its tiers are spaced" {
  set_time_limit(120s)
  var rng = random.new(each(0..24))
  route_minutes = List.filled_by(3 + rng.below(3), _ => 15 + 5 * rng.below(8))
  district = district_of_tiers(route_minutes, u16(5 + 5 * rng.below(2)), edit rng)
  choices = Choices(district, district.schools[0].latest_start - 10, 5)
  budget = Budget {
    ..Budget(district, choices, 1),
    rounds: 1,
    steps_per_walk: 100,
    steps_per_narrow_walk: 100,
  }

  expect anneal(district, choices, five_offers, budget).best_within(8) is not none
}

test "finds a tight plan within as many tiers as it has, or more" {
  set_time_limit(120s)
  seed = each(0..12)
  var rng = random.new(seed)
  route_minutes = List.filled_by(3 + rng.below(3), _ => 15 + 5 * rng.below(8))
  var district = district_of_tiers(route_minutes, u16(5 + 5 * rng.below(2)), edit rng)
  district.policy.tier_limit = route_minutes.size + if seed % 4 == 0 { 10 } else { 0 }
  choices = Choices(district, district.schools[0].latest_start - 10, 5)
  budget = Budget { ..Budget(district, choices, 1), rounds: 1, steps_per_walk: 100 }
  expect anneal(district, choices, five_offers, budget).best_within(8) is not none
}
