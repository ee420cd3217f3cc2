// Takes back the moves that a plan makes for nothing, in two ways.
//
// `settle` helps a search along. It tries every start, so it can take back part of a move, but it
// only works on trades that keep to that search's choices.
//
// `undo` has the last word, however a trade was found, and keeps the promise that no school could
// just go back to today's start. A trade may have come from the other letter's search, with times
// that aren't among these choices, so it leaves every other school where it is.
import parallel
import ./aims { Aims }
import ./choices { Choices }
import ./district { District, set_start }
import ./fleet { Fleet }
import ./frontier { Frontier, Trade, covers }

// Goes on until no offer has a unit or a tier that could be nearer to today's start without another
// bus.
pub fn settle(
  district: District,
  choices: Choices,
  fleet: Fleet,
  aims: Aims,
  edit frontier: Frontier,
) {
  claim if not (old frontier).trades.is_empty() { not frontier.trades.is_empty() }

  improve_offers(aims, edit frontier, offer => move_nearer(district, choices, fleet, offer))
}

// Goes on until no offer has a school or a group that could go back by itself without another bus.
pub fn undo(district: District, choices: Choices, aims: Aims, edit frontier: Frontier) {
  claim covers(frontier.trades, (old frontier).trades)
  claim if not (old frontier).trades.is_empty() { not frontier.trades.is_empty() }

  fleet = Fleet(district, List.filled_by(district.schools.size, school => {
    (choices.by_school[school] + frontier.trades.map(trade => trade.starts[school])).sorted()
  }))

  improve_offers(aims, edit frontier, offer => send_back(district, choices, fleet, offer))
}

// A better trade can change which ones are offered, so this repeats until none of them improves.
fn improve_offers(aims: Aims, edit frontier: Frontier, improve: pure fn(Trade) -> Trade) {
  claim covers(frontier.trades, (old frontier).trades)
  claim if not (old frontier).trades.is_empty() { not frontier.trades.is_empty() }

  loop {
    offers = frontier.spread(aims.offers, aims.drivers)
    gentler = parallel.map(offers, improve)
    if gentler == offers { return }
    frontier.add_all(gentler)
  }
}

// The best that has been made of an offer so far, and a fleet of its own to count buses with.
data Draft { best: Trade, fleet: Fleet }

// Takes these starts if they're less change, and need no more than this many buses.
fn Draft.consider(edit self, district: District, starts: [Int], most_buses: Size) {
  change = district.change(starts)
  if change >= @best.change { return }
  @fleet.move_all(starts)
  buses = @fleet.need().buses
  if buses <= most_buses { @best = Trade { starts: copy starts, buses, change } }
}

// Moves each unit in turn as near to today's start as it can go without another bus, and then each
// tier.
fn move_nearer(district: District, choices: Choices, fleet: Fleet, offer: Trade) -> Trade {
  var draft = Draft { best: offer, fleet }
  for unit in choices.units {
    for starts in ways_to_move(district, choices, draft.best.starts, unit, choices.of(unit)) {
      draft.consider(district, starts, offer.buses)
    }
  }

  tiers = choices.tiers else return draft.best
  for time in district.tier_times(draft.best.starts) {
    tier = district.tier_at(draft.best.starts, time)
    times = tiers.times_for(district, tier)
    for starts in ways_to_move(district, choices, draft.best.starts, tier, times) {
      draft.consider(district, starts, offer.buses)
    }
  }

  draft.best
}

// Returns the starts that put these schools at each of the times, with the tiers moved to suit.
fn ways_to_move(
  district: District,
  choices: Choices,
  from: [Int],
  schools: [Size],
  times: [Int],
) -> List<List<Int>> {
  times.filter_map(time => {
    var starts = copy from
    set_start(edit starts, schools, time)
    if choices.tiers is some(tiers) and not tiers.align(district, edit starts) { return none }
    starts
  })
}

// Tries each school in turn, with the rest of its group. They may have other starts today, so it
// has to be a gain for the group as a whole.
fn send_back(district: District, choices: Choices, fleet: Fleet, offer: Trade) -> Trade {
  var draft = Draft { best: offer, fleet }
  for school, today in district.starts_today() {
    if not choices.by_school[school].has(today) { continue }
    var starts = copy draft.best.starts
    set_start(edit starts, district.tied_to(school), today)
    if keeps_the_tiers(district, choices, draft.best.starts, starts) {
      draft.consider(district, starts, draft.best.buses)
    }
  }

  draft.best
}

// Going back may not make too many tiers, or cost a tier its right to its time. One that came from
// a B plan may have had no such right in an A plan to begin with, and then it has none to lose.
fn keeps_the_tiers(district: District, choices: Choices, before: [Int], after: [Int]) -> Bool {
  tiers = choices.tiers else return true
  district.tier_times(after).size <= tiers.limit
    and tiers.stray_times(district, after)
      .all(time => tiers.stray_times(district, before).has(time))
}
