// Goes through every combination of start times.
import ./choices { Choices }
import ./district { District, set_start }
import ./fleet { Fleet }
import ./frontier { Frontier }

// A limit on tiers lets a school share other schools' odd starts, which can make more combinations
// to look through, though often few of them are plans. A small district may have this many times
// more.
const allowance_for_tiers = 20

// With tiers, the combinations may take this much work for each one that the limit allows. At the
// default effort, that comes to about half a minute.
const work_per_combination = 160_000

// Says whether there are few enough combinations to try them all.
pub fn are_few(district: District, choices: Choices, limit: Int) -> Bool {
  tiers = choices.tiers
    else return has_small_product(choices.units.map(unit => choices.of(unit).size), limit)

  own_counts = choices.units.map(unit => tiers.times_for(district, unit).size)
  is_small = has_small_product(own_counts, limit)
  var counter = Counter(choices, if is_small { limit * allowance_for_tiers } else { limit })
  var estimate = Estimate(district, choices)
  counter.run(district, choices, choices.units.size, starts => {
    estimate.add(district, choices, starts)
    estimate.work <= limit * work_per_combination
  })
}

// The work that trying the combinations so far would take, judged from a sample of them.
type Estimate { fleet: Fleet, combinations: Int = 0, work: Int = 0 }

// The sample is one run of combinations in a hundred. They're taken in runs because each is counted
// from the one before, which is much quicker than from one that's far off.
const run_size = 32
const runs_per_sample = 100

// Seeing whether a combination's tiers are allowed takes this much work for each school.
const work_per_school = 20

fn Estimate.new(district: District, choices: Choices) -> Estimate {
  var fleet = Fleet(district, choices.by_school)
  _ = fleet.need()  // The first count starts from nothing, so it would mislead.
  Estimate { fleet }
}

fn Estimate.add(edit self, district: District, choices: Choices, starts: [Int]) {
  @combinations += 1
  if @combinations / run_size % runs_per_sample < runs_per_sample - 1 { return }
  before = @fleet.work()
  if choices.allow(district, starts) {
    @fleet.move_all(starts)
    _ = @fleet.need()
  }

  @work += runs_per_sample * (@fleet.work() - before + starts.size * work_per_school)
}

fn has_small_product(counts: [Int], limit: Int) -> Bool {
  var product = 1
  for count in counts {
    product *= count
    if product > limit { return false }
  }

  true
}

// Returns the best trades of all the plans that the choices allow.
pub fn try_all(district: District, choices: Choices) -> Frontier {
  claim not result.trades.is_empty()

  var fleet = Fleet(district, choices.by_school), frontier = Frontier()
  visit_all(district, choices, starts => {
    fleet.move_all(starts)
    frontier.add(starts, fleet.need().buses, district.change(starts))
  })

  if frontier.trades.is_empty() { panic("a district that's clear of obstacles has a plan") }
  frontier
}

// Passes on each school's start in every plan that the choices allow.
pub fn visit_all(district: District, choices: Choices, visit: fn([Int])) {
  var counter = Counter(choices, Int.max_value())
  _ = counter.run(district, choices, choices.units.size, starts => {
    if choices.allow(district, starts) { visit(starts) }
    true
  })
}

// `times` has the tiers of the units that have been given a start. Each combination takes a try,
// and so does each dead end.
type Counter { starts: List<Int>, times: List<Int> = [], tries_left: Int }

fn Counter.new(choices: Choices, tries: Int) -> Counter {
  Counter { starts: List.filled(choices.by_school.size, 0), tries_left: tries }
}

// Gives the first `count` units their starts in every way that stays within the limit on tiers. The
// first unit's changes most often, as on an odometer. Stops and returns false if the tries run out,
// or `visit` returns false.
fn Counter.run(
  edit self,
  district: District,
  choices: Choices,
  count: Size,
  visit: fn([Int]) -> Bool,
) -> Bool {
  unit = choices.units.get(count - 1) else return visit(@starts) and @take_a_try()

  var is_dead_end = true
  for start in choices.of(unit) {
    opens_a_tier = choices.is_tiered(district, unit) and not @times.has(start)
    if opens_a_tier and choices.tiers?.limit == @times.size { continue }
    is_dead_end = false
    set_start(edit @starts, unit, start)
    if opens_a_tier { @times.push(start) }
    if not @run(district, choices, count - 1, visit) { return false }
    if opens_a_tier { _ = @times.pop() }
  }

  not is_dead_end or @take_a_try()
}

fn Counter.take_a_try(edit self) -> Bool {
  @tries_left -= 1
  @tries_left >= 0
}
