// The steps that a walk takes when there's a limit on tiers. They keep groups together, but leave
// it to the caller to see that each tier may have its time.
import random
import ./annealing
import ./choices { Choices }
import ./district { District, set_start }
import ./tiers { Tiers }

// Changes `starts` at random. Returns false, and leaves them, if it's the turn of a step that takes
// no notice of tiers. Those can open a tier, if there's one to spare.
pub fn take_one(
  district: District,
  choices: Choices,
  tiers: Tiers,
  edit starts: [Int],
  edit rng: random.Rng,
) -> Bool {
  unit = choices.units[rng.below(choices.units.size)]
  other = choices.units[rng.below(choices.units.size)]
  times = district.tier_times(starts)
  if times.size < tiers.limit and rng.chance(0.5) { return false }

  if not choices.is_tiered(district, unit) {
    own = choices.of(unit)
    nearby = annealing.nudged(own, starts[unit[0]], random_places(edit rng))
    set_start(edit starts, unit, if rng.chance(0.5) { nearby } else { own[rng.below(own.size)] })
    return true
  }

  // Moving a tier costs as much as all its schools do, so it's rarer where tiers are large.
  if rng.below(choices.units.size) < times.size {
    if rng.chance(0.3) {
      replace_tier(district, choices, unit, edit starts, edit rng)
    } else {
      nudge_tier(district, choices, unit, edit starts, edit rng)
    }
  } else if choices.is_tiered(district, other) and starts[other[0]] != starts[unit[0]] {
    (start, other_start) = (starts[unit[0]], starts[other[0]])
    set_start(edit starts, unit, other_start)
    if rng.chance(0.6) { set_start(edit starts, other, start) }
  } else {
    set_start(edit starts, unit, times[rng.below(times.size)])
  }

  true
}

// Moves this unit's tier a place or two. Tiers that buses are tightly chained between can only move
// together, so sometimes all those on one side go with it.
fn nudge_tier(
  district: District,
  choices: Choices,
  unit: [Size],
  edit starts: [Int],
  edit rng: random.Rng,
) {
  from = starts[unit[0]]
  to = annealing.nudged(choices.of(unit), from, random_places(edit rng))
  side = if rng.chance(0.25) { random_sign(edit rng) } else { 0 }
  for school in district.tiered_schools() {
    if starts[school] == from or (starts[school] - from).sign() == side {
      starts[school] += to - from
    }
  }

  regroup(district, choices, edit starts, (_, now, time) => (time - now).abs())
}

// Gives this unit's tier any other time. Half the time, every unit then takes the tier that's
// gentlest for it.
fn replace_tier(
  district: District,
  choices: Choices,
  unit: [Size],
  edit starts: [Int],
  edit rng: random.Rng,
) {
  own = choices.of(unit)
  tier = district.tier_at(starts, starts[unit[0]])
  set_start(edit starts, tier, own[rng.below(own.size)])
  if rng.chance(0.5) {
    regroup(district, choices, edit starts, (each, _, time) => district.change_at(each, time))
  } else {
    regroup(district, choices, edit starts, (_, now, time) => (time - now).abs())
  }
}

// Puts each unit in the tier that costs it the least, of those that suit it. The cost is from the
// unit, its start and the tier's time. If no tier suits it, it stays where it is.
fn regroup(
  district: District,
  choices: Choices,
  edit starts: [Int],
  cost: fn([Size], Int, Int) -> Int,
) {
  times = district.tier_times(starts)
  for unit in choices.units {
    if not choices.is_tiered(district, unit) { continue }
    (own, now) = (choices.of(unit), starts[unit[0]])
    suited = times.filter(time => own[0] <= time <= own[own.size - 1])
    if suited.min_by(time => cost(unit, now, time)) is some(best) {
      set_start(edit starts, unit, best)
    }
  }
}

fn random_places(edit rng: random.Rng) -> Int { rng.between(1, 2) * random_sign(edit rng) }

fn random_sign(edit rng: random.Rng) -> Int {
  if rng.chance(0.5) { 1 } else { -1 }
}
