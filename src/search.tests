import random
import ./combinations { try_all }
import ./district { Level, Period, Route, School }
import ./fleet { Fleet }
import ./input
import ./model
import ./obstacle
import ./plan { any_time }
import ./rounds { anneal }
import ./samples { awkward_district, example, grouped_district, policy }

fn choices_for(district: District, step: Int) -> Choices { Choices(district, any_time, step) }

fn outcomes(frontier: Frontier) -> List<(Int, Int)> {
  frontier.trades.map(trade => (Int(trade.buses), trade.change))
}

const five_offers = Aims { offers: 5, drivers: 0, effort: 1 }

// It leaves packing out, which would hide a fault in the walks.
fn budget_of(rounds: Size, steps: Size) -> Budget {
  Budget { rounds, steps_per_walk: steps, steps_per_narrow_walk: steps, steps_per_packing: 0 }
}

// Tiny districts of each kind, and how many of them to try.
table Kind | seeds: Int | steps_per_packing: Size {
  awkward  | 300        | 0
  grouped  | 200        | 50
  tiered   | 200        | 50
}

test "both ways of searching keep to the model's plans, and find its trades" {
  kind = each(Kind.all)
  budget = Budget { ..budget_of(3, 200), steps_per_packing: kind.steps_per_packing }
  for seed in 0..kind.seeds {
    var district = if kind is :awkward { awkward_district(seed) } else { grouped_district(seed) }
    if kind is :tiered { district.policy.tier_limit = 1 + seed % 3 }
    obstacle.check(district, any_time) catch _ { continue }
    choices = choices_for(district, 15)
    plans = model.every_plan(district, any_time, 15)
    best = model.best_trades(district, plans)
    for frontier in [try_all(district, choices), anneal(district, choices, five_offers, budget)] {
      expect (seed, outcomes(frontier)) == (seed, best)
      expect frontier.trades.all(trade => plans.has(trade.starts))
    }
  }
}

test "annealing offers the same trades as trying everything, in the example" {
  set_time_limit(120s)
  var district = input.parse(example(), policy)
  district.policy.tier_limit = if each(false, true) { 3 } else { none }
  choices = choices_for(district, 20)
  annealed = anneal(district, choices, five_offers, budget_of(6, 1000))
  expect annealed.spread(5, 0).map(trade => (trade.buses, trade.change))
    == try_all(district, choices).spread(5, 0).map(trade => (trade.buses, trade.change))
}

test "even after a hasty search, no offer moves a school further than it has to" {
  district = input.parse(example(), policy)
  choices = choices_for(district, 5)
  var fleet = Fleet(district, choices.by_school)
  for offer in anneal(district, choices, five_offers, budget_of(1, 20)).spread(5, 0) {
    for index, school in district.schools {
      fleet.move_all(offer.starts)
      for start in choices.by_school[index] {
        fleet.move(index, start)
        is_nearer = school.change(start) < school.change(offer.starts[index])
        expect not is_nearer or fleet.need().buses > offer.buses
      }
    }
  }
}

// A school with this many routes in each period, which all take the same time.
data Member { routes: Size, minutes: Int, level: Level = :other }

// Every school may start from 7:30 to `latest_start`, and any trip between routes takes `drive`.
fn district_of(members: [Member], drive: u16, latest_start: Int) -> District {
  var schools = List<School>(), routes = List<Route>()
  for school, member in members {
    schools.push(School {
      name: "S{school}",
      level: member.level,
      students: 100 * member.routes,
      start_today: 480,
      day_length: 390,
      earliest_start: 450,
      latest_start,
    })

    for period in Period.all {
      routes.grow_by(member.routes, Route { name: "R", school, period, minutes: member.minutes })
    }
  }

  travel = List.filled(routes.size, List<u16?>.filled(routes.size, drive))
  District { schools, routes, travel, policy }
}

// Three schools each at 7:30, 8:10 and 8:50 need 15 buses.
test "finds three rounds of buses where there's just room for them" {
  set_time_limit(120s)
  district = district_of(List.filled(9, Member { routes: 5, minutes: 30 }), 10, 530)
  found = find_trades(district, choices_for(district, 5), five_offers)
  expect found.frontier.trades.last()?.buses == 15
}

// Each tier's schools have 12 routes a period between them, and no bus has time for more than one
// route a tier. As in a B plan, the last tier's schools may have less of the range.
test "annealing finds the fewest buses in districts that are built from tiers" {
  set_time_limit(120s)
  is_cut_short = each(false, true)
  for seed in 0..30 {
    var rng = random.new(seed), route_counts = List<Size>()
    tiers = 2 + rng.below(3)
    gap = 30 + 5 * rng.below(5)
    for _ in 0..tiers {
      (first, second) = (2 + rng.below(4), 2 + rng.below(4))
      route_counts += [first, second, 12 - first - second]
    }

    latest_start = 450 + (tiers - 1) * gap
    members = route_counts.map(routes => Member { routes, minutes: gap - 10 })
    district = district_of(members, 10, latest_start)
    var choices = choices_for(district, if rng.chance(0.5) { 5 } else { 1 })
    not_before = if is_cut_short { latest_start - 20 } else { any_time }
    for edit starts in choices.by_school[route_counts.size - 3..] {
      starts.retain(start => start >= not_before)
    }

    frontier =
      anneal(district, choices, five_offers, Budget { ..budget_of(1, 4000), steps_per_walk: 100 })
    expect (seed, frontier.trades.last()?.buses) == (seed, 12)
  }
}

// Returns a district that's built from three to five tiers, and how many. Each tier's schools have
// 8 routes a period between them, which all take that tier's time. The ranges have just room for a
// bus to run a route of every tier, and the last tier's schools are the high schools.
fn draw_tight_district(seed: Int) -> (District, Size) {
  var rng = random.new(seed), latest_start = 450, members = List<Member>()
  route_minutes = List.filled_by(3 + rng.below(3), _ => 15 + 5 * rng.below(8))
  drive = u16(5 + 5 * rng.below(2))
  for tier, minutes in route_minutes {
    if tier > 0 {
      latest_start += max(route_minutes[tier - 1], minutes) + drive
    }

    level: Level = if tier == route_minutes.size - 1 { :high } else { :elementary }
    (first, second) = (1 + rng.below(3), 1 + rng.below(3))
    for routes in [first, 4 - first, second, 4 - second] {
      members.push(Member { routes, minutes, level })
    }
  }

  rng.shuffle(edit members)
  (district_of(members, drive, latest_start), route_minutes.size)
}

// A plan with 8 buses is built in, and its high schools start last. There may be a better one.
test "late high schools cost no buses where a plan has them last, however its tiers are spaced" {
  set_time_limit(120s)
  (district, _) = draw_tight_district(each(0..24))
  choices = Choices(district, district.schools[0].latest_start - 10, 5)
  budget = Budget {
    ..Budget(district, choices, 1),
    rounds: 1,
    steps_per_walk: 100,
    steps_per_narrow_walk: 100,
  }

  expect anneal(district, choices, five_offers, budget).best_within(8) is not none
}

test "finds a tight plan within as many tiers as it has, or more" {
  set_time_limit(120s)
  seed = each(0..12)
  (drawn, tiers) = draw_tight_district(seed)
  var district = drawn
  district.policy.tier_limit = tiers + if seed % 4 == 0 { 10 } else { 0 }
  choices = Choices(district, district.schools[0].latest_start - 10, 5)
  budget = Budget { ..Budget(district, choices, 1), rounds: 1, steps_per_walk: 100 }
  expect anneal(district, choices, five_offers, budget).best_within(8) is not none
}
