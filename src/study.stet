// Answers the office's question about a district, with plans that have been checked.
import ./bell_times
import ./chains
import ./clock { Minutes }
import ./district { District, Length }
import ./frontier { OfferCount, Trade }
import ./plan { Plan }
import ./search { Aims, Effort }

// If `drivers` isn't given, it's as many as today's bell times need.
pub data Question { step: Length, offers: OfferCount, drivers: Size?, effort: Effort }

// `change` is in student-minutes.
pub data Offer { label: Text, plan: Plan, change: Int }

// The offers go from the least change to the fewest buses.
pub data Scenario { offers: List<Offer>, is_complete: Bool }

pub fn Scenario.best_within(self, buses: Size) -> read Offer? {
  @offers.first_where(offer => offer.plan.buses.size <= buses)
}

pub data Study { buses_today: Size, drivers: Size, any_start: Scenario }

// The positions of the schools that can't start at any time.
pub data NoStart { schools: List<Size> }

pub fn run(district: District, question: Question) -> Study {
  choices = choices_for(district, 0, question.step)
  buses_today = chains.fewest_buses(district, district.starts_today()).size
  drivers = question.drivers else buses_today
  aims = Aims { offers: question.offers, drivers, effort: question.effort }
  found = search.find_trades(district, choices, aims)
  offers = make_offers(district, 0, "A", found.frontier.spread(aims.offers, drivers))
  Study { buses_today, drivers, any_start: Scenario { offers, is_complete: found.is_complete } }
}

fn choices_for(district: District, high_school_start: Minutes, step: Length) -> List<List<Int>> {
  var choices = List<List<Int>>(), stuck = List<Size>()
  for index, school in district.schools {
    not_before = if school.level is :high { high_school_start } else { 0 }
    choices.push(bell_times.choices(district, index, not_before, step))
    if choices[index].is_empty() { stuck.push(index) }
  }

  if not stuck.is_empty() { fail NoStart { schools: stuck } }
  choices
}

fn make_offers(
  district: District,
  high_school_start: Minutes,
  letter: Str,
  trades: [Trade],
) -> List<Offer> {
  var offers = List<Offer>()
  for index, trade in trades {
    buses = chains.fewest_buses(district, trade.starts)
    plan = Plan.new(district, high_school_start, trade.starts, buses) catch rule {
      panic("the search made a plan that breaks the rule {rule.name}")
    }

    if plan.buses.size != trade.buses { panic("the search miscounted a plan's buses") }
    offers.push(Offer { label: "{letter}{index + 1}", plan, change: trade.change })
  }

  offers
}
