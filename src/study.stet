// Answers the office's question about a district, with plans that have been checked.
import ./aims { Aims, Effort }
import ./bottleneck { is_fewest }
import ./chains
import ./choices { Choices }
import ./clock { Minutes }
import ./district { District, Length }
import ./frontier { OfferCount, Trade, has_as_good }
import ./needless_moves
import ./obstacle { Obstacle, ends_too_early, has_no_plan, is_clear, is_true }
import ./offer { Offer, is_honest }
import ./plan { Bells, any_time, first_bells, has_full_days }
import ./search { Found }
import ./sharing

// If `drivers` isn't given, it's as many as today's bell times need.
pub data Question {
  high_school_start: Minutes,
  step: Length,
  offers: OfferCount,
  drivers: Size?,
  effort: Effort,
}

// The offers go from the least change to the fewest buses.
pub data Scenario { offers: List<Offer>, is_complete: Bool }

pub fn Scenario.smallest(self) -> read Offer {
  require not @offers.is_empty()
  claim never panics
  claim if are_in_order(@offers) {
    every offer in @offers { offer.plan.buses.size >= result.plan.buses.size }
  }

  @offers[@offers.size - 1]
}

pub fn Scenario.best_within(self, buses: Size) -> read Offer? {
  claim (result is none) == every offer in @offers { offer.plan.buses.size > buses }
  claim if result is some(best) and are_in_order(@offers) {
    best.plan.buses.size <= buses
      and every offer in @offers { offer.plan.buses.size > buses or offer.change >= best.change }
  }

  @offers.first_where(offer => offer.plan.buses.size <= buses)
}

// What came of asking about later high school mornings.
pub type Later = planned(Scenario) | ruled_out(WhyNoLater)
pub type WhyNoLater = blocked(Obstacle) | no_high_schools

pub data Study {
  buses_today: Size,
  drivers: Size,
  step: Length,
  any_start: Scenario,
  high_school_start: Minutes,
  later: Later,
}

pub fn Study.offers(self) -> List<Offer> {
  if @later is :planned(later) { @any_start.offers + later.offers } else { @any_start.offers }
}

// Each offer asks more of families than the ones before it, and needs fewer buses.
spec fn are_in_order(offers: [Offer]) -> Bool {
  every later, offer in offers {
    every earlier in 0..later {
      offers[earlier].change < offer.change
        and offers[earlier].plan.buses.size > offer.plan.buses.size
    }
  }
}

spec fn is_sound(district: District, high_school_start: Int, offers: [Offer]) -> Bool {
  not offers.is_empty()
    and are_in_order(offers)
    and every offer in offers { is_honest(district, high_school_start, offer) }
}

// Some offer needs no more than these buses. If there are drivers enough for them, some offer that
// there are drivers for asks no more than this change.
spec fn can_match(offers: [Offer], drivers: Int, buses: Int, change: Int) -> Bool {
  (any offer in offers { offer.plan.buses.size <= buses })
    and (buses > drivers
      or any offer in offers { offer.plan.buses.size <= drivers and offer.change <= change })
}

spec fn is_no_worse(any_start: Scenario, later: Scenario, drivers: Size) -> Bool {
  every offer in later.offers {
    can_match(any_start.offers, drivers, offer.plan.buses.size, offer.change)
  }
}

// Neither of the cost table's differences is negative.
pub spec fn is_no_saving(any_start: Scenario, later: Scenario, drivers: Size) -> Bool {
  not any_start.offers.is_empty()
    and not later.offers.is_empty()
    and any_start.smallest().plan.buses.size <= later.smallest().plan.buses.size
    and if later.best_within(drivers) is some(after) {
      any_start.best_within(drivers) is some(before) and before.change <= after.change
    }
}

pub spec fn shows_no_saving(study: Study) -> Bool {
  if study.later is :planned(later) { is_no_saving(study.any_start, later, study.drivers) }
}

spec fn is_fewest_today(district: District, buses: Int) -> Bool {
  any bells: List<Bells> {
    has_full_days(district, bells)
      and first_bells(bells) == district.schools.map(school => Int(school.start_today))
      and is_fewest(district, bells, buses)
  }
}

spec fn is_true_reason(district: District, high_school_start: Int, why: WhyNoLater) -> Bool {
  match why {
    :blocked(obstacle) => is_true(district, high_school_start, obstacle)
    :no_high_schools => every school in district.schools { school.level is not :high }
  }
}

// Either there are sound plans for later mornings, or the reason that's given is true.
spec fn answers_later(district: District, high_school_start: Int, later: Later) -> Bool {
  match later {
    :planned(scenario) => is_sound(district, high_school_start, scenario.offers)
    :ruled_out(why) => is_true_reason(district, high_school_start, why)
  }
}

// Every district that's clear of obstacles gets A plans. For any other, `obstacle.check` says why
// there are none.
pub fn run(district: District, question: Question) -> Study {
  proved require is_clear(district, any_time)
  claim succeeds
  claim is_sound(district, any_time, result.any_start.offers)
  claim answers_later(district, question.high_school_start, result.later)
  claim is_fewest_today(district, result.buses_today)

  // The B plans are headed with the time that they were held to.
  claim result.high_school_start == question.high_school_start

  // Later mornings never show up as a saving, at the fewest buses or within the number of drivers.
  claim result.drivers == (question.drivers else result.buses_today)
  claim if result.later is :planned(later) { is_no_worse(result.any_start, later, result.drivers) }

  // The same, as the cost table looks it up.
  claim shows_no_saving(result)

  // The report blames the end of a high school's range, and nothing else can be to blame.
  claim if result.later is :ruled_out(:blocked(:no_start(stuck))) {
    every school in stuck { ends_too_early(district, question.high_school_start, school) }
  }

  // The harm, without regard to how starts are chosen. A district is never told that there's no B
  // plan when there is one.
  claim if result.later is :ruled_out(:blocked(_)) {
    has_no_plan(district, question.high_school_start)
  }

  buses_today = count_buses_today(district)
  drivers = question.drivers else buses_today
  aims = Aims { offers: question.offers, drivers, effort: question.effort }
  (any_start, later) = find_plans(district, question, aims)
  Study {
    buses_today,
    drivers,
    step: question.step,
    any_start,
    high_school_start: question.high_school_start,
    later,
  }
}

// Returns the A plans and the B plans. Each letter has a search of its own.
fn find_plans(district: District, question: Question, aims: Aims) -> (Scenario, Later) {
  high_school_start = question.high_school_start
  var any_start = search.find_trades(district, Choices(district, any_time, question.step), aims)
  if rule_out_later(district, high_school_start) is some(why) {
    needless_moves.undo(district, any_start.choices, aims, edit any_start.frontier)
    return (make_scenario(district, any_time, "A", any_start, aims), :ruled_out(why))
  }

  var later =
    search.find_trades(district, Choices(district, high_school_start, question.step), aims)
  sharing.share_and_undo(district, high_school_start, aims, edit any_start, edit later)
  (
    make_scenario(district, any_time, "A", any_start, aims),
    :planned(make_scenario(district, high_school_start, "B", later, aims)),
  )
}

fn count_buses_today(district: District) -> Size {
  claim is_fewest_today(district, result)

  starts = district.starts_today()
  bells = plan.bells_at(district, starts)
  buses = plan.schedule(district, bells, chains.fewest_buses(district, starts)) catch rule {
    panic("today's buses break the rule {rule.name}")
  }

  if not bottleneck.shows_fewest(district, bells, buses) { panic("today has a bus to spare") }
  buses.size
}

// Returns why there are no plans for later mornings, or none if there are some. It takes no search.
pub fn rule_out_later(district: District, high_school_start: Minutes) -> WhyNoLater? {
  claim if result is some(why) { is_true_reason(district, high_school_start, why) }
  claim if result is some(:blocked(_)) { has_no_plan(district, high_school_start) }

  if not district.schools.any(school => school.level is :high) { return :no_high_schools }
  obstacle.check(district, high_school_start) catch reason { return :blocked(reason) }
  none
}

fn make_scenario(
  district: District,
  high_school_start: Minutes,
  letter: Str,
  found: Found,
  aims: Aims,
) -> Scenario {
  proved require not found.frontier.trades.is_empty()
  claim is_sound(district, high_school_start, result.offers)
  claim every offer in result.offers {
    has_as_good(found.frontier.trades, offer.plan.buses.size, offer.change)
  }

  claim every trade in found.frontier.trades {
    can_match(result.offers, aims.drivers, trade.buses, trade.change)
  }

  var offers = List<Offer>()
  trades = found.frontier.spread(aims.offers, aims.drivers)
  for index, trade in trades {
    invariant offers.size == index

    offers.push(make_offer(district, high_school_start, "{letter}{index + 1}", trade))
  }

  Scenario { offers, is_complete: found.is_complete }
}

// Nothing that the search says is taken on trust. If any of it is wrong, the program stops.
fn make_offer(district: District, high_school_start: Minutes, label: Str, trade: Trade) -> Offer {
  claim is_honest(district, high_school_start, result)
  claim result.plan.buses.size == trade.buses and result.change == trade.change

  offer = Offer(district, high_school_start, label, trade.starts)
  if offer.plan.buses.size != trade.buses { panic("the search miscounted a plan's buses") }
  if offer.change != trade.change { panic("the search miscounted a plan's change for families") }
  offer
}
