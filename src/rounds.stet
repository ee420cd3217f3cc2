// Searches in rounds of walks, for a district that has too many combinations to try them all.
import parallel
import random
import ./aims { Aims, Effort }
import ./choices { Choices }
import ./district { District }
import ./fleet { Fleet }
import ./frontier { Frontier, Trade }
import ./least_change
import ./narrow_walks
import ./needless_moves
import ./packing
import ./prices

// A search is measured in steps and not in time or cores, so that a run can be repeated anywhere.
pub data Budget {
  rounds: Size,
  steps_per_walk: Size,
  steps_per_narrow_walk: Size,
  steps_per_packing: Size,
}

const walks_per_round = 8

// A small district gets many short walks. A large one, whose steps are slow, gets a few long ones.
pub fn Budget.new(district: District, choices: Choices, effort: Effort) -> Budget {
  units = choices.units.size

  // A step from one tier to another is a long one, and takes far longer to count the buses for.
  steps_per_walk = if choices.tiers is none {
    min(500 * units, 25_000)
  } else {
    min(200 * units, 7000)
  }

  Budget {
    rounds: (150_000 / (district.schools.size * district.routes.size)).clamp(3, 60),
    steps_per_walk: steps_per_walk * effort,
    steps_per_narrow_walk: min(500 * units, 6000) * effort,
    steps_per_packing: 2000 * units * effort,
  }
}

// Sets out from the starts with the least change. After the first round of walks, it also tries two
// other ways to find a plan that only just fits.
pub fn anneal(district: District, choices: Choices, aims: Aims, budget: Budget) -> Frontier {
  claim not result.trades.is_empty()

  var fleet = Fleet(district, choices.by_school), frontier = Frontier()
  fleet.move_all(least_change.find(district, choices))
  need = fleet.need()
  frontier.add(fleet.starts, need.buses, district.change(fleet.starts))
  for round in 0..budget.rounds {
    found = walk_trades(district, choices, fleet, aims, frontier, round, budget.steps_per_walk)
    frontier.add_all(found)
    if round == 0 {
      // With a limit on tiers, every walk keeps to a few times already.
      if choices.tiers is none {
        frontier.add_all(narrow_walk_trades(district, choices, fleet, budget.steps_per_narrow_walk))
      }

      frontier.add_all(packed_trades(district, choices, fleet, budget.steps_per_packing))
    }

    needless_moves.settle(district, choices, fleet, aims, edit frontier)
  }

  frontier
}

// A round's walks set out from the best trades so far, and run side by side. Two look for fewer
// buses, and the rest take the other offers in turn and look for less change.
fn walk_trades(
  district: District,
  choices: Choices,
  fleet: Fleet,
  aims: Aims,
  frontier: Frontier,
  round: Size,
  steps: Size,
) -> List<Trade> {
  offers = frontier.spread(aims.offers, aims.drivers)
  found = parallel.filled_by(walks_per_round, index => {
    var rng = random.new(round * walks_per_round + index), own_fleet = copy fleet
    (trade, walk) = if index < 2 or offers.size == 1 {
      (offers[offers.size - 1], prices.toward_fewer_buses(district, index, steps, edit rng))
    } else {
      offer = offers[1 + (round * (walks_per_round - 2) + index) % (offers.size - 1)]
      (offer, prices.toward_less_change(frontier, offer, steps, edit rng))
    }

    own_fleet.move_all(trade.starts)
    walk.run(district, choices, edit own_fleet, edit rng)
  })

  found.flat_map(each => each.trades)
}

fn narrow_walk_trades(
  district: District,
  choices: Choices,
  fleet: Fleet,
  steps: Size,
) -> List<Trade> {
  found = parallel.filled_by(walks_per_round, index => {
    narrow_walks.run(district, choices, fleet, index, steps)
  })

  found.flat_map(each => each.trades)
}

// Packing finds tight tiers however they're spaced. Each try allows more for driving than the last.
fn packed_trades(district: District, choices: Choices, fleet: Fleet, steps: Size) -> List<Trade> {
  parallel.filled_by(walks_per_round, index => {
    var rng = random.new(index), own_fleet = copy fleet
    percentile = 100 * (index + 1) / walks_per_round
    starts = packing.pack(district, choices, fleet.starts, percentile, steps, edit rng)
    own_fleet.move_all(starts)
    Trade { starts, buses: own_fleet.need().buses, change: district.change(starts) }
  })
}
