// Goes through every combination of start times.
import ./choices { Choices }
import ./district { District, set_start }
import ./fleet { Fleet }
import ./frontier { Frontier }

// Returns the best trades of all the plans that the choices allow.
pub fn try_all(district: District, choices: Choices) -> Frontier {
  claim not result.trades.is_empty()

  var fleet = Fleet(district, choices.by_school), frontier = Frontier()
  visit_all(district, choices, starts => {
    fleet.move_all(starts)
    frontier.add(starts, fleet.need().buses, district.change(starts))
  })

  if frontier.trades.is_empty() { panic("a district that's clear of obstacles has a plan") }
  frontier
}

// Passes on each school's start in every plan that the choices allow.
pub fn visit_all(district: District, choices: Choices, visit: fn([Int])) {
  _ = look_through(district, choices, Int.max_value(), starts => {
    if choices.allow(district, starts) { visit(starts) }
    true
  })
}

// Passes on each combination that stays within the limit on tiers, whether or not its tiers may
// have their times. Each one takes a try, and so does each dead end. Stops and returns false if the
// tries run out, or `visit` returns false.
pub fn look_through(
  district: District,
  choices: Choices,
  tries: Int,
  visit: fn([Int]) -> Bool,
) -> Bool {
  var counter = Counter { starts: List.filled(choices.by_school.size, 0), tries_left: tries }
  counter.run(district, choices, choices.units.size, visit)
}

// `times` has the tiers of the units that have been given a start.
type Counter { starts: List<Int>, times: List<Int> = [], tries_left: Int }

// Gives the first `count` units their starts in every way. The first unit's changes most often, as
// on an odometer.
fn Counter.run(
  edit self,
  district: District,
  choices: Choices,
  count: Size,
  visit: fn([Int]) -> Bool,
) -> Bool {
  unit = choices.units.get(count - 1) else return visit(@starts) and @take_a_try()

  var is_dead_end = true
  for start in choices.of(unit) {
    opens_a_tier = choices.is_tiered(district, unit) and not @times.has(start)
    if opens_a_tier and choices.tiers?.limit == @times.size { continue }
    is_dead_end = false
    set_start(edit @starts, unit, start)
    if opens_a_tier { @times.push(start) }
    if not @run(district, choices, count - 1, visit) { return false }
    if opens_a_tier { _ = @times.pop() }
  }

  not is_dead_end or @take_a_try()
}

fn Counter.take_a_try(edit self) -> Bool {
  @tries_left -= 1
  @tries_left >= 0
}
