// Walks that keep to a few times, for a search without a limit on tiers.
//
// Where the ranges only just leave room for another round of buses, nearly every school has to be
// at one of a few times, which a walk seldom hits on. So these walks have no other times to go to.
import random
import ./annealing
import ./choices { Choices }
import ./district { District }
import ./fleet { Fleet }
import ./frontier { Frontier }
import ./prices

// Walk number 0 keeps to today's starts, and the others to two or more times that are evenly
// spaced.
pub fn run(
  district: District,
  choices: Choices,
  fleet: Fleet,
  number: Size,
  steps: Size,
) -> Frontier {
  times = if number == 0 { district.starts_today() } else { evenly_spaced(choices, number + 1) }
  narrowed = Choices {
    ..choices,
    by_school: choices.by_school.map(starts => nearest_to(starts, times)),
  }

  var rng = random.new(number), own_fleet = copy fleet
  own_fleet.move_all(narrowed.by_school.map(starts => starts[0]))
  walk = prices.toward_fewer_buses(district, 0, steps, edit rng)
  walk.run(district, narrowed, edit own_fleet, edit rng)
}

// Spaces `count` times evenly across the district's usual range. Up to a quarter of the schools may
// reach past each end, so that one with odd hours doesn't stretch it.
fn evenly_spaced(choices: Choices, count: Size) -> List<Int> {
  require count >= 2, not choices.by_school.is_empty()

  quarter = choices.by_school.size / 4
  first = choices.by_school.map(starts => starts[0]).sorted()[quarter]
  last = choices.by_school.map(starts => starts[starts.size - 1]).sorted().reversed()[quarter]
  List.filled_by(count, index => first + (last - first) * index / (count - 1))
}

// Keeps a school's nearest start to each of the times in its range, or all its starts if there's no
// such time.
fn nearest_to(starts: [Int], times: [Int]) -> List<Int> {
  in_range = times.filter(time => starts[0] <= time <= starts[starts.size - 1])
  kept = in_range.map(time => starts[annealing.nearest(starts, time)])
  starts.filter(start => kept.is_empty() or kept.has(start))
}
