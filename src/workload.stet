// Decides whether there are few enough combinations to try them all.
import ./aims { Effort }
import ./choices { Choices }
import ./combinations
import ./district { District }
import ./fleet { Fleet }
import ./tiers { Tiers }

pub data Limits {
  combinations: Int,
  // A limit on tiers lets a school share other schools' odd starts, which can make more
  // combinations to look through, though often few of them are plans. A district that would be
  // within the first limit without those starts may have this many with them.
  combinations_with_shared_starts: Int,
  // With tiers, they also mustn't take more work than this.
  work: Int,
}

// At the default effort, the work comes to about half a minute.
pub fn Limits.new(effort: Effort) -> Limits {
  Limits {
    combinations: 250_000 * effort,
    combinations_with_shared_starts: 5_000_000 * effort,
    work: 40_000_000_000 * effort,
  }
}

pub fn can_try_all(district: District, choices: Choices, limits: Limits) -> Bool {
  tiers = choices.tiers else return has_small_product(
    choices.units.map(unit => choices.of(unit).size),
    limits.combinations,
  )

  // Counting and estimating share one pass, so that it ends as soon as either is over its limit.
  tries = most_combinations(district, choices, tiers, limits)
  var estimate = Estimate(district, choices)
  combinations.look_through(district, choices, tries, starts => {
    estimate.add(district, choices, starts)
    estimate.work <= limits.work
  })
}

fn most_combinations(district: District, choices: Choices, tiers: Tiers, limits: Limits) -> Int {
  own_counts = choices.units.map(unit => tiers.times_for(district, unit).size)
  is_small = has_small_product(own_counts, limits.combinations)
  if is_small { limits.combinations_with_shared_starts } else { limits.combinations }
}

fn has_small_product(counts: [Int], limit: Int) -> Bool {
  var product = 1
  for count in counts {
    product *= count
    if product > limit { return false }
  }

  true
}

// These weights were fitted to make a unit of work about a nanosecond, within a factor of two.
// Unlike time, work is the same on every machine.
const work_per_pair = 25
const work_per_link = 3
const work_per_school = 20  // This is to see whether a combination's tiers are allowed.

fn work_done(fleet: Fleet) -> Int {
  tally = fleet.tally()
  work_per_pair * tally.pairs_visited + work_per_link * tally.links_changed + tally.matching_work
}

// The work that trying the combinations so far would take, judged from a sample of them.
type Estimate { fleet: Fleet, combinations: Int = 0, work: Int = 0 }

// The sample is one run of combinations in a hundred. They're taken in runs because each is counted
// from the one before, which is much quicker than from one that's far off.
const run_size = 32
const runs_per_sample = 100

fn Estimate.new(district: District, choices: Choices) -> Estimate {
  var fleet = Fleet(district, choices.by_school)
  _ = fleet.need()  // The first count starts from nothing, so it would mislead.
  Estimate { fleet }
}

fn Estimate.add(edit self, district: District, choices: Choices, starts: [Int]) {
  @combinations += 1
  if @combinations / run_size % runs_per_sample < runs_per_sample - 1 { return }
  before = work_done(@fleet)
  if choices.allow(district, starts) {
    @fleet.move_all(starts)
    _ = @fleet.need()
  }

  @work += runs_per_sample * (work_done(@fleet) - before + starts.size * work_per_school)
}
