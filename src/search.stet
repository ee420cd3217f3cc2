// Chooses bell times.
import parallel
import random
import ./aims { Aims, Effort }
import ./annealing { Walk }
import ./choices { Choices }
import ./clock
import ./combinations
import ./district { District }
import ./fleet { Fleet }
import ./frontier { Frontier, Trade }
import ./least_change
import ./needless_moves
import ./packing

// If `is_complete`, every combination of the choices was tried. Other minutes may still do better.
pub data Found { choices: Choices, frontier: Frontier, is_complete: Bool }

// Work is measured in steps and not in time or cores, so that a run can be repeated anywhere.
data Budget {
  rounds: Size,
  steps_per_walk: Size,
  steps_per_tier_walk: Size,
  steps_per_packing: Size,
}

const walks_per_round = 8
const combinations_worth_trying = 250_000

pub fn find_trades(district: District, choices: Choices, aims: Aims) -> Found {
  claim not result.frontier.trades.is_empty()

  if combinations.are_few(district, choices, combinations_worth_trying * aims.effort) {
    return Found { choices, frontier: try_everything(district, choices), is_complete: true }
  }

  Found {
    choices,
    frontier: anneal(district, choices, aims, budget_for(district, choices, aims.effort)),
    is_complete: false,
  }
}

// A small district gets many short walks. A large one, whose steps are slow, gets a few long ones.
fn budget_for(district: District, choices: Choices, effort: Effort) -> Budget {
  units = choices.units.size

  // A step from one tier to another is a long one, and takes far longer to count the buses for.
  steps_per_walk = if choices.tiers is none {
    min(500 * units, 25_000)
  } else {
    min(200 * units, 7000)
  }

  Budget {
    rounds: (150_000 / (district.schools.size * district.routes.size)).clamp(3, 60),
    steps_per_walk: steps_per_walk * effort,
    steps_per_tier_walk: min(500 * units, 6000) * effort,
    steps_per_packing: 2000 * units * effort,
  }
}

fn try_everything(district: District, choices: Choices) -> Frontier {
  claim not result.trades.is_empty()

  var fleet = Fleet(district, choices.by_school), frontier = Frontier()
  combinations.visit_all(district, choices, starts => {
    fleet.move_all(starts)
    frontier.add(starts, fleet.need().buses, district.change(starts))
  })

  if frontier.trades.is_empty() { panic("a district that's clear of obstacles has a plan") }
  frontier
}

// Each round's walks set out from the best trades so far, and run side by side.
fn anneal(district: District, choices: Choices, aims: Aims, budget: Budget) -> Frontier {
  claim not result.trades.is_empty()

  var fleet = Fleet(district, choices.by_school), frontier = Frontier()
  fleet.move_all(least_change.find(district, choices))
  need = fleet.need()
  frontier.add(fleet.starts, need.buses, district.change(fleet.starts))
  for round in 0..budget.rounds {
    offers = frontier.spread(aims.offers, aims.drivers)
    found = parallel.filled_by(walks_per_round, index => {
      number = round * walks_per_round + index
      var rng = random.new(number), own_fleet = copy fleet
      (trade, walk) = if index < 2 or offers.size == 1 {
        (offers[offers.size - 1], toward_fewer_buses(district, index, budget, edit rng))
      } else {
        offer = offers[1 + (round * (walks_per_round - 2) + index) % (offers.size - 1)]
        (offer, toward_less_change(frontier, offer, budget, edit rng))
      }

      own_fleet.move_all(trade.starts)
      walk.run(district, choices, edit own_fleet, edit rng)
    })

    for each in found { frontier.add_all(each.trades) }
    if round == 0 {
      // With a limit on tiers, every walk keeps to a few times already.
      if choices.tiers is none { try_tiers(district, choices, fleet, budget, edit frontier) }
      frontier.add_all(packed_trades(district, choices, fleet, budget))
    }

    needless_moves.settle(district, choices, fleet, aims, edit frontier)
  }

  frontier
}

// Where the ranges only just leave room for another round of buses, nearly every school has to be
// at one of a few times, which a walk seldom hits on. So these walks have no other times to go to.
// The first has today's starts, and the others have two or more that are evenly spaced.
fn try_tiers(
  district: District,
  choices: Choices,
  fleet: Fleet,
  budget: Budget,
  edit frontier: Frontier,
) {
  claim if not (old frontier).trades.is_empty() { not frontier.trades.is_empty() }

  found = parallel.filled_by(walks_per_round, index => {
    tiers = if index == 0 {
      district.starts_today()
    } else {
      even_tiers(choices.by_school, index + 1)
    }

    narrowed = Choices {
      ..choices,
      by_school: choices.by_school.map(starts => nearest_to_tiers(starts, tiers)),
    }

    var rng = random.new(index), own_fleet = copy fleet
    own_fleet.move_all(narrowed.by_school.map(starts => starts[0]))
    walk = Walk {
      ..toward_fewer_buses(district, 0, budget, edit rng),
      steps: budget.steps_per_tier_walk,
    }

    walk.run(district, narrowed, edit own_fleet, edit rng)
  })

  for each in found { frontier.add_all(each.trades) }
}

// Spaces `count` times evenly across the district's usual range. Up to a quarter of the schools may
// reach past each end, so that one with odd hours doesn't stretch it.
fn even_tiers(choices: [List<Int>], count: Size) -> List<Int> {
  require count >= 2, not choices.is_empty()

  first = choices.map(starts => starts[0]).sorted()[choices.size / 4]
  last = choices.map(starts => starts[starts.size - 1]).sorted().reversed()[choices.size / 4]
  List.filled_by(count, tier => first + (last - first) * tier / (count - 1))
}

// Keeps a school's nearest start to each tier in its range, or all its starts if there's no such
// tier.
fn nearest_to_tiers(starts: [Int], tiers: [Int]) -> List<Int> {
  in_range = tiers.filter(time => starts[0] <= time <= starts[starts.size - 1])
  kept = in_range.map(time => starts[annealing.nearest(starts, time)])
  starts.filter(start => kept.is_empty() or kept.has(start))
}

// Packing finds tight tiers however they're spaced. Each try allows more for driving than the last.
fn packed_trades(
  district: District,
  choices: Choices,
  fleet: Fleet,
  budget: Budget,
) -> List<Trade> {
  parallel.filled_by(walks_per_round, index => {
    var rng = random.new(index), own_fleet = copy fleet
    percentile = 100 * (index + 1) / walks_per_round
    starts =
      packing.pack(district, choices, fleet.starts, percentile, budget.steps_per_packing, edit rng)
    own_fleet.move_all(starts)
    Trade { starts, buses: own_fleet.need().buses, change: district.change(starts) }
  })
}

// The first walk of a round pays any price for a bus. Each later one pays half as much as the last,
// so that the opening round, which has only these, sketches the whole frontier.
fn toward_fewer_buses(
  district: District,
  index: Size,
  budget: Budget,
  edit rng: random.Rng,
) -> Walk {
  students = F64(district.schools.sum(school => school.students))
  price = if index == 0 {
    students * F64(clock.minutes_per_day)
  } else {
    students / F64(district.routes.size) * 2000.0 / 2.0.powi(index)
  }

  Walk { buses: 0, price, temperature: price * (0.3 + rng.float()), steps: budget.steps_per_walk }
}

// A bus is priced at about twice what it costs to save one near this offer. The walk can then pass
// through plans that need too many, but seldom ends in one.
fn toward_less_change(
  frontier: Frontier,
  offer: Trade,
  budget: Budget,
  edit rng: random.Rng,
) -> Walk {
  gentlest = frontier.trades[0]
  smallest = frontier.trades[frontier.trades.size - 1]
  reach = 1 + (gentlest.buses - smallest.buses) / 10
  above = frontier.trades.last_where(trade => trade.buses >= offer.buses + reach) else gentlest
  below = frontier.best_within(offer.buses - reach) else smallest
  change_per_bus = F64(below.change - above.change) / F64(above.buses - below.buses)
  price = change_per_bus * (1.4 + 2.0 * rng.float())
  Walk {
    buses: offer.buses,
    price,
    temperature: price * 0.2.pow(rng.float()),
    steps: budget.steps_per_walk,
  }
}
