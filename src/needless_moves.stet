// Sends schools back to today's start, where a plan moves them for nothing.
import parallel
import ./choices { Choices }
import ./district { District, set_start }
import ./fleet { Fleet }
import ./frontier { Frontier, Trade, covers }
import ./search { Aims }

// Goes on until no offer has a school or a group that could go back by itself without another bus.
// A trade may have come from the other letter's search, with times that aren't among these choices.
pub fn undo(district: District, choices: Choices, aims: Aims, edit frontier: Frontier) {
  claim covers(frontier.trades, (old frontier).trades)
  claim if not (old frontier).trades.is_empty() { not frontier.trades.is_empty() }

  fleet = Fleet(district, List.filled_by(district.schools.size, school => {
    (choices.by_school[school] + frontier.trades.map(trade => trade.starts[school])).sorted()
  }))

  loop {
    offers = frontier.spread(aims.offers, aims.drivers)
    gentler = parallel.map(offers, offer => send_back(district, choices, fleet, offer))
    if gentler == offers { return }
    frontier.add_all(gentler)
  }
}

// Tries each school in turn, with the rest of its group. They may have other starts today, so it
// has to be a gain for the group as a whole.
fn send_back(district: District, choices: Choices, fleet: Fleet, trade: Trade) -> Trade {
  var own_fleet = copy fleet, best = copy trade
  for school, today in district.starts_today() {
    if not choices.by_school[school].has(today) { continue }
    var starts = copy best.starts
    set_start(edit starts, district.tied_to(school), today)
    change = district.change(starts)
    if change >= best.change { continue }
    if choices.tiers is some(tiers) and not tiers.allow_change(district, best.starts, starts) {
      continue
    }

    own_fleet.move_all(starts)
    buses = own_fleet.need().buses
    if buses <= best.buses { best = Trade { starts, buses, change } }
  }

  best
}
