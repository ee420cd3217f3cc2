// Looks for bell times that need few buses, whatever they ask of families.
//
// The count of buses falls only when the last crowded minute of a rush is cleared, so it can't lead
// a walk to a plan that only just fits. This counts the buses that are busy in each minute instead,
// and so sees each step that comes closer. It has to give a route the same drive whichever route is
// next to it, which makes its figures a guess. The caller counts the buses.
import random
import ./annealing { Move }
import ./choices { Choices }
import ./district { District }

// A school keeps this many buses busy in the minute whose position is its start plus `offset`.
data Use { offset: Int, buses: Int }

// Each bus that's busy beyond the limit pays the minute's toll.
data Minute { busy: Int = 0, toll: Int = 1 }

// `uses` and `starts` are by school. `minutes` has those in which any bus could be busy.
type Load {
  uses: List<List<Use>>,
  starts: List<Int>,
  minutes: List<Minute>,
  limit: Int,
  tolls_due: Int,
}

// Walks from `starts`, and returns those whose busiest minute was the least busy. Whenever every
// minute is within the limit, it lowers the limit.
//
// Each route is given one of its own drives, from the shortest at a `percentile` of 0 to the
// longest at 100.
pub fn pack(
  district: District,
  choices: Choices,
  starts: [Int],
  percentile: Size,
  steps: Size,
  edit rng: random.Rng,
) -> List<Int> {
  var load = Load(district, choices, starts, percentile)
  var moves = List<Move>(), best = copy starts
  for step in 0..steps {
    if step % (3 * choices.units.size) == 0 { load.raise_tolls() }
    annealing.propose(district, choices, load.starts, edit rng, edit moves)
    due_before = load.tolls_due
    load.apply(edit moves)
    if load.tolls_due > due_before {
      load.apply(edit moves)
    } else if load.tolls_due == 0 {
      best = load.starts
      load.lower_limit()
    }
  }

  best
}

fn Load.new(district: District, choices: Choices, starts: [Int], percentile: Size) -> Load {
  all_starts = choices.by_school.flat_map(own => own).sorted()
  widest_stagger = all_starts[all_starts.size - 1] - all_starts[0]
  var counts = List.filled(starts.size, Map<Int, Int>())
  var first = Int.max_value(), last = Int.min_value()
  for index, route in district.routes {
    // A longer drive could never be made, like one that's missing.
    drives = drives_of(district, index).filter(minutes => minutes < widest_stagger).sorted()
    drive = if drives.is_empty() { 0 } else { drives[(drives.size - 1) * percentile / 100] }
    begins = district.pickup_offset(route) - if route.period is :morning { drive } else { 0 }
    ends = begins + route.minutes + drive
    for offset in begins..ends { counts[route.school].increment(offset) }
    own = choices.by_school[route.school]
    first = min(first, own[0] + begins)
    last = max(last, own[own.size - 1] + ends)
  }

  var load = Load {
    uses: counts.map(own => own.map((offset, buses) => Use { offset: offset - first, buses })),
    starts: copy starts,
    minutes: List.filled(last - first, Minute {}),
    limit: 0,
    tolls_due: 0,
  }

  for school in 0..starts.size { load.add(school, 1) }
  load.lower_limit()
  load
}

// The drives between a route's far end and other schools' routes of the same period.
fn drives_of(district: District, index: Size) -> List<Int> {
  route = district.routes[index]
  var drives = List<Int>()
  for other, neighbor in district.routes {
    if neighbor.period != route.period or neighbor.school == route.school { continue }
    (from, to) = if route.period is :morning { (other, index) } else { (index, other) }
    if district.travel_minutes(from, to) is some(minutes) { drives.push(minutes) }
  }

  drives
}

// Makes the moves, and turns them into the ones that undo them.
fn Load.apply(edit self, edit moves: [Move]) {
  for edit move in moves {
    if move.start == @starts[move.school] { continue }
    @add(move.school, -1)
    swap(edit @starts[move.school], edit move.start)
    @add(move.school, 1)
  }
}

// Adds a school's buses, or with a `sign` of -1 takes them away.
fn Load.add(edit self, school: Size, sign: Int) {
  start = @starts[school]
  limit = @limit
  var added_tolls = 0
  for use in @uses[school] {
    edit minute = @minutes[start + use.offset]
    busy = minute.busy + sign * use.buses
    added_tolls += minute.toll * (max(busy, limit) - max(minute.busy, limit))
    minute.busy = busy
  }

  @tolls_due += added_tolls
}

fn Load.lower_limit(edit self) {
  @limit = (@minutes.map(minute => minute.busy).max() else panic("a district has routes")) - 1
  for edit minute in @minutes { minute.toll = 1 }
  @tolls_due = @minutes.sum(minute => max(minute.busy - @limit, 0))
}

// A minute that stays crowded costs more and more, until the walk gives up a plan that nearly fits.
fn Load.raise_tolls(edit self) {
  for edit minute in @minutes {
    if minute.busy <= @limit { continue }
    minute.toll += 1
    @tolls_due += minute.busy - @limit
  }
}
