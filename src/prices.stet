// Aims a walk, by setting the price that it puts on a bus.
import random
import ./annealing { Walk }
import ./clock
import ./district { District }
import ./frontier { Frontier, Trade }

// The first walk of a round pays any price for a bus. Each later one pays half as much as the last,
// so that the opening round, which has only these, sketches the whole frontier.
pub fn toward_fewer_buses(
  district: District,
  index: Size,
  steps: Size,
  edit rng: random.Rng,
) -> Walk {
  students = F64(district.schools.sum(school => school.students))
  price = if index == 0 {
    students * F64(clock.minutes_per_day)
  } else {
    students / F64(district.routes.size) * 2000.0 / 2.0.powi(index)
  }

  Walk { buses: 0, price, temperature: price * (0.3 + rng.float()), steps }
}

// A bus is priced at about twice what it costs to save one near this offer. The walk can then pass
// through plans that need too many, but seldom ends in one.
pub fn toward_less_change(
  frontier: Frontier,
  offer: Trade,
  steps: Size,
  edit rng: random.Rng,
) -> Walk {
  gentlest = frontier.trades[0]
  smallest = frontier.trades[frontier.trades.size - 1]
  reach = 1 + (gentlest.buses - smallest.buses) / 10
  above = frontier.trades.last_where(trade => trade.buses >= offer.buses + reach) else gentlest
  below = frontier.best_within(offer.buses - reach) else smallest
  change_per_bus = F64(below.change - above.change) / F64(above.buses - below.buses)
  price = change_per_bus * (1.4 + 2.0 * rng.float())
  Walk { buses: offer.buses, price, temperature: price * 0.2.pow(rng.float()), steps }
}
