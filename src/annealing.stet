// One walk of simulated annealing through a district's possible bell times.
import random
import ./district { District }
import ./fleet { Fleet, Need }
import ./frontier { Frontier }

// A walk looks for the least change that needs no more than `buses`. It may go over that, at a
// price for each bus. The price and the starting temperature are in student-minutes.
pub data Walk { buses: Size, price: F64, temperature: F64, steps: Size }

// A walk ends at this share of its starting temperature.
const cooling = 0.05

pub data Move { school: Size, start: Int }

fn Walk.penalty(self, need: Need) -> F64 {
  // The quieter rush counts too, or nothing would be gained by mending just one of the two.
  @price * (F64(max(need.buses - @buses, 0)) + 0.5 * F64(max(need.off_peak - @buses, 0)))
}

// Walks from the fleet's bell times, and returns the best trades of all that it passed.
pub fn Walk.run(
  self,
  district: District,
  choices: [List<Int>],
  edit fleet: Fleet,
  edit rng: random.Rng,
) -> Frontier {
  var frontier = Frontier(), moves = List<Move>()
  var change = district.change(fleet.starts), penalty = @penalty(fleet.need())
  for step in 0..@steps {
    propose(district, choices, fleet.starts, edit rng, edit moves)
    added_change = moves.sum(move => {
      school = district.schools[move.school]
      school.change(move.start) - school.change(fleet.starts[move.school])
    })

    // Counting buses is the slow part. Drawing the tolerance first shows when it can be skipped.
    temperature = @temperature * cooling.pow(F64(step) / F64(@steps))
    tolerated_penalty = penalty - F64(added_change) - temperature * (1.0 - rng.float()).ln()
    if tolerated_penalty < 0.0 { continue }

    apply(edit fleet, edit moves)
    need = fleet.need()
    frontier.add(fleet.starts, need.buses, change + added_change)
    if @penalty(need) <= tolerated_penalty {
      change += added_change
      penalty = @penalty(need)
    } else {
      apply(edit fleet, edit moves)
    }
  }

  frontier
}

// Makes the moves, and turns them into the ones that undo them.
fn apply(edit fleet: Fleet, edit moves: [Move]) {
  for edit move in moves {
    previous = fleet.starts[move.school]
    fleet.move(move.school, move.start)
    move.start = previous
  }
}

// Replaces `moves` with a random step, in which no school moves twice.
pub fn propose(
  district: District,
  choices: [List<Int>],
  starts: [Int],
  edit rng: random.Rng,
  edit moves: List<Move>,
) {
  school = rng.below(choices.size)
  other = rng.below(choices.size)
  direction = if rng.chance(0.5) { 1 } else { -1 }
  moves.clear()
  match rng.below(20) {
    0..=3 => moves.push(Move { school, start: choices[school][rng.below(choices[school].size)] })
    4 => moves.push(move_near(choices, school, district.schools[school].start_today))
    5..=7 if other != school => {
      moves.push(move_near(choices, school, starts[other]))
      moves.push(move_near(choices, other, starts[school]))
    }
    8..=11 if other != school => {
      moves.push(nudge(choices, starts, school, direction))
      moves.push(nudge(choices, starts, other, if rng.chance(0.5) { 1 } else { -1 }))
    }
    // Schools whose buses are tightly chained can only move together. This step costs as much as
    // all its schools do, so it's rarer in a large district.
    12 if rng.below(choices.size) < 20 => for each, start in starts {
      if min(starts[school], starts[other]) <= start <= max(starts[school], starts[other]) {
        moves.push(nudge(choices, starts, each, direction))
      }
    }
    else => moves.push(nudge(choices, starts, school, direction * (1 + rng.below(2))))
  }
}

// Returns the position of the start that's nearest to a time.
pub fn nearest(starts: [Int], time: Int) -> Size {
  starts.find_min_by(start => (start - time).abs()) else panic("every school has a start")
}

fn move_near(choices: [List<Int>], school: Size, time: Int) -> Move {
  Move { school, start: choices[school][nearest(choices[school], time)] }
}

// Moves a school some places along its choices, stopping at either end.
fn nudge(choices: [List<Int>], starts: [Int], school: Size, places: Int) -> Move {
  own = choices[school]
  Move { school, start: own[(nearest(own, starts[school]) + places).clamp(0, own.size - 1)] }
}
