// The best trades that have been found between buses and change for families.

// Each school's start, with the buses that needs and the change from today, in student-minutes.
pub data Trade { starts: List<Int>, buses: Size, change: Int }

pub type OfferCount = Int where it >= 3

pub type Frontier { pub readonly trades: List<Trade> = [] }
  claim are_real_trades(@trades)

// Each trade asks more of families than the ones before it, and needs fewer buses.
pub spec fn are_real_trades(trades: [Trade]) -> Bool {
  every later in 0..trades.size {
    every earlier in 0..later {
      trades[earlier].change < trades[later].change and trades[earlier].buses > trades[later].buses
    }
  }
}

pub fn Frontier.new() -> Frontier { Frontier {} }

pub spec fn has_as_good(trades: [Trade], buses: Int, change: Int) -> Bool {
  any trade in trades { trade.buses <= buses and trade.change <= change }
}

// Whatever `others` has, `trades` has one that's at least as good in both ways.
pub spec fn covers(trades: [Trade], others: [Trade]) -> Bool {
  every other in others { has_as_good(trades, other.buses, other.change) }
}

pub fn Frontier.add(edit self, starts: [Int], buses: Size, change: Int) {
  // A trade is only ever dropped for one that's at least as good in both ways.
  claim has_as_good(@trades, buses, change)
  claim covers(@trades, old @trades)

  if @trades.any(trade => trade.buses <= buses and trade.change <= change) { return }
  gentler = @trades.filter(trade => trade.change < change)
  smaller = @trades.filter(trade => trade.buses < buses)
  @trades = gentler + [Trade { starts: copy starts, buses, change }] + smaller
}

pub fn Frontier.add_all(edit self, trades: [Trade]) {
  claim covers(@trades, trades) and covers(@trades, old @trades)
  claim if not (old @trades).is_empty() { not @trades.is_empty() }

  for trade in trades { @add(trade.starts, trade.buses, trade.change) }
}

// Returns the trade with the least change that needs no more than this many buses.
pub fn Frontier.best_within(self, buses: Int) -> Trade? {
  claim (result is none) == every trade in @trades { trade.buses > buses }
  claim if result is some(best) {
    best.buses <= buses
      and @trades.has(best)
      and every trade in @trades { trade.buses > buses or trade.change >= best.change }
  }

  @trades.first_where(trade => trade.buses <= buses)
}

// Returns the `count` trades to offer, or all if there are fewer. They're the two ends, the best
// one that there are enough drivers for, and then each time the one that's farthest from those so
// far.
pub fn Frontier.spread(self, count: OfferCount, drivers: Size) -> List<Trade> {
  claim are_real_trades(result)
  claim result.is_empty() == @trades.is_empty()
  claim every trade in result { @trades.has(trade) }

  // Nothing that's left out asks less of families, needs fewer buses, or suits the drivers with
  // less change.
  claim every trade in @trades {
    any kept in result { kept.change <= trade.change }
  }

  claim every trade in @trades {
    any kept in result { kept.buses <= trade.buses }
  }

  claim every trade in @trades {
    trade.buses > drivers or has_as_good(result, drivers, trade.change)
  }

  gentlest = @trades.first() else return []
  smallest = @trades[@trades.size - 1]
  for_drivers = @best_within(drivers) else gentlest
  var chosen = List<Size>()
  chosen.push(gentlest.buses)
  chosen.push_unique(smallest.buses)
  chosen.push_unique(for_drivers.buses)
  while chosen.size < min(count, @trades.size) {
    invariant chosen.has(gentlest.buses)
      and chosen.has(smallest.buses)
      and chosen.has(for_drivers.buses)

    farthest = @trades.max_by(
      trade => chosen.map(buses => (buses - trade.buses).abs()).min() else 0
    ) else panic("there's a trade left")
    chosen.push(farthest.buses)
  }

  @trades.filter(trade => chosen.has(trade.buses))
}

test "keeps only the trades that nothing else beats" {
  var frontier = Frontier()
  for (buses, change) in [(9, 50), (7, 90), (10, 0), (9, 60), (8, 80), (8, 50), (7, 90)] {
    frontier.add([], buses, change)
  }

  expect frontier.trades.map(trade => (trade.buses, trade.change)) == [(10, 0), (8, 50), (7, 90)]
  expect frontier.best_within(9)?.buses == 8
  expect frontier.best_within(6) is none
}

test "a spread has both ends and one for the drivers, and fills the widest gaps" {
  var frontier = Frontier()
  for buses in [10, 11, 12, 15, 18, 19, 20] { frontier.add([], buses, 100 - buses) }
  expect frontier.spread(3, each(0, 20)).map(trade => trade.buses) == [20, 15, 10]
  expect frontier.spread(3, 14).map(trade => trade.buses) == [20, 12, 10]
  expect frontier.spread(99, 20) == frontier.trades
}
