// Finds the starts that ask the least of families, however many buses they need.
import ./choices { Choices }
import ./district { District, set_start }

pub fn find(district: District, choices: Choices) -> List<Int> {
  var starts = List.filled(district.schools.size, 0)
  for unit in choices.units {
    set_start(edit starts, unit, best_of(district, unit, choices.of(unit)))
  }

  tiers = choices.tiers else return starts
  units = choices.units.filter(unit => choices.is_tiered(district, unit))
  times = best_times(district, choices, units, starts, min(tiers.limit, units.size))
  for unit in units {
    best = best_of(district, unit, choices.of(unit).filter(start => times.has(start)))
    set_start(edit starts, unit, best)
  }

  // A tier that's up against the end of a range may have a time that isn't round, without the
  // school that it came from. It has to move, and only then may some other plan be gentler.
  if not tiers.align(district, edit starts) { panic("each tier's time suits its schools") }
  starts
}

fn best_of(district: District, unit: [Size], starts: [Int]) -> Int {
  starts.min_by(start => district.change_at(unit, start)) else panic("every unit has a start")
}

// Some tiers' times, and the change for the units whose ideal start is no later than the last.
data Ladder { times: List<Int>, change: Int }

// Returns at most `count` times for tiers that leave the least change. The further a unit is from
// its `ideal` start, the greater its change, so it takes the nearest tier on one side or the other.
// The total is therefore a sum over the gaps between tiers, and can be built up a tier at a time.
fn best_times(
  district: District,
  choices: Choices,
  units: [List<Size>],
  ideal: [Int],
  count: Size,
) -> List<Int> {
  // The first and last of these suit no unit, and only close the gaps at the ends.
  possible = Set.of(units.flat_map(unit => choices.by_school[unit[0]])).keys().sorted()
  times = [-1] + possible + [Int.max_value()]
  changes = units.map(unit => times.map(time => {
    if choices.of(unit).has(time) { some(district.change_at(unit, time)) } else { none }
  }))

  ideals = units.map(unit => ideal[unit[0]])
  gaps = List.filled_by(times.size, to => {
    List.filled_by(to, from => change_in_gap(times, ideals, changes, from, to))
  })

  // Each pass allows one more gap, in the best ladder that ends at each time.
  var ladders = List<Ladder?>.filled(times.size, none)
  ladders[0] = Ladder { times: [], change: 0 }
  for _ in 0..=count {
    for to in reverse 1..times.size {
      for from, gap in gaps[to] {
        added = gap else continue
        below = ladders[from] else continue
        change = below.change + added
        if ladders[to] is some(best) and best.change <= change { continue }
        ladders[to] = Ladder { times: below.times + [times[to]], change }
      }
    }
  }

  best = ladders[times.size - 1] else panic("a district that's clear of obstacles has tiers enough")
  copy best.times[..best.times.size - 1]
}

// Returns the change for the units whose ideal start is in the gap between two tiers. It's none if
// neither tier suits one of them.
fn change_in_gap(times: [Int], ideals: [Int], changes: [List<Int?>], from: Size, to: Size) -> Int? {
  var total = 0
  for unit, ideal in ideals {
    if not times[from] < ideal <= times[to] { continue }
    (earlier, later) = (changes[unit][from], changes[unit][to])
    either = try (earlier else later)
    total += min(either, later else either)
  }

  total
}
