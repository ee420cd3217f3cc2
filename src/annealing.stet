// One walk of simulated annealing through a district's possible bell times.
import random
import ./choices { Choices }
import ./district { District }
import ./fleet { Fleet, Need }
import ./frontier { Frontier }
import ./tier_steps

// A walk looks for the least change that needs no more than `buses`. It may go over that, at a
// price for each bus. The price and the starting temperature are in student-minutes.
pub data Walk { buses: Size, price: F64, temperature: F64, steps: Size }

// A walk ends at this share of its starting temperature.
const cooling = 0.05

pub data Move { school: Size, start: Int }

fn Walk.penalty(self, need: Need) -> F64 {
  // The quieter rush counts too, or nothing would be gained by mending just one of the two.
  @price * (F64(max(need.buses - @buses, 0)) + 0.5 * F64(max(need.off_peak - @buses, 0)))
}

// Walks from the fleet's bell times, and returns the best trades of all that it passed.
pub fn Walk.run(
  self,
  district: District,
  choices: Choices,
  edit fleet: Fleet,
  edit rng: random.Rng,
) -> Frontier {
  var frontier = Frontier(), moves = List<Move>()
  var change = district.change(fleet.starts), penalty = @penalty(fleet.need())
  for step in 0..@steps {
    propose(district, choices, fleet.starts, edit rng, edit moves)
    if moves.is_empty() { continue }
    added_change = moves.sum(move => {
      school = district.schools[move.school]
      school.change(move.start) - school.change(fleet.starts[move.school])
    })

    // Counting buses is the slow part. Drawing the tolerance first shows when it can be skipped.
    temperature = @temperature * cooling.pow(F64(step) / F64(@steps))
    tolerated_penalty = penalty - F64(added_change) - temperature * (1.0 - rng.float()).ln()
    if tolerated_penalty < 0.0 { continue }

    apply(edit fleet, edit moves)
    need = fleet.need()
    frontier.add(fleet.starts, need.buses, change + added_change)
    if @penalty(need) <= tolerated_penalty {
      change += added_change
      penalty = @penalty(need)
    } else {
      apply(edit fleet, edit moves)
    }
  }

  frontier
}

// Makes the moves, and turns them into the ones that undo them.
fn apply(edit fleet: Fleet, edit moves: [Move]) {
  for edit move in moves {
    previous = fleet.starts[move.school]
    fleet.move(move.school, move.start)
    move.start = previous
  }
}

// Replaces `moves` with a random step to starts that the choices allow, in which no school moves
// twice. It may have no moves.
pub fn propose(
  district: District,
  choices: Choices,
  starts: [Int],
  edit rng: random.Rng,
  edit moves: List<Move>,
) {
  moves.clear()
  tiers = choices.tiers else return propose_freely(district, choices, starts, edit rng, edit moves)
  var next = copy starts
  if not tier_steps.take_one(district, choices, tiers, edit next, edit rng) {
    propose_freely(district, choices, starts, edit rng, edit moves)
    for move in moves { next[move.school] = move.start }
    moves.clear()
  }

  if not tiers.align(district, edit next) { return }
  for school, start in next {
    if start != starts[school] { moves.push(Move { school, start }) }
  }
}

// Moves units without regard to tiers.
fn propose_freely(
  district: District,
  choices: Choices,
  starts: [Int],
  edit rng: random.Rng,
  edit moves: List<Move>,
) {
  unit = choices.units[rng.below(choices.units.size)]
  other = choices.units[rng.below(choices.units.size)]
  own = choices.of(unit)
  (start, other_start) = (starts[unit[0]], starts[other[0]])
  direction = if rng.chance(0.5) { 1 } else { -1 }
  match rng.below(20) {
    0..=3 => move_to(unit, own[rng.below(own.size)], edit moves)
    4 => move_near(choices, unit, district.schools[unit[0]].start_today, edit moves)
    5..=7 if other[0] != unit[0] => {
      move_near(choices, unit, other_start, edit moves)
      move_near(choices, other, start, edit moves)
    }
    8..=11 if other[0] != unit[0] => {
      nudge(choices, starts, unit, direction, edit moves)
      nudge(choices, starts, other, if rng.chance(0.5) { 1 } else { -1 }, edit moves)
    }
    // Schools whose buses are tightly chained can only move together. This step costs as much as
    // all its schools do, so it's rarer in a large district.
    12 if rng.below(choices.units.size) < 20 => for each in choices.units {
      if min(start, other_start) <= starts[each[0]] <= max(start, other_start) {
        nudge(choices, starts, each, direction, edit moves)
      }
    }
    else => nudge(choices, starts, unit, direction * (1 + rng.below(2)), edit moves)
  }
}

// Returns the position of the start that's nearest to a time.
pub fn nearest(starts: [Int], time: Int) -> Size {
  starts.find_min_by(start => (start - time).abs()) else panic("every school has a start")
}

fn move_to(unit: [Size], start: Int, edit moves: List<Move>) {
  for school in unit { moves.push(Move { school, start }) }
}

fn move_near(choices: Choices, unit: [Size], time: Int, edit moves: List<Move>) {
  own = choices.of(unit)
  move_to(unit, own[nearest(own, time)], edit moves)
}

fn nudge(choices: Choices, starts: [Int], unit: [Size], places: Int, edit moves: List<Move>) {
  move_to(unit, nudged(choices.of(unit), starts[unit[0]], places), edit moves)
}

// Returns the start that's some places along from this one, stopping at either end.
pub fn nudged(starts: [Int], start: Int, places: Int) -> Int {
  starts[(nearest(starts, start) + places).clamp(0, starts.size - 1)]
}
