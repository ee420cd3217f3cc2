import ./input
import ./least_change
import ./model
import ./obstacle
import ./plan { any_time }
import ./samples { awkward_district, example, grouped_district, policy }

test "a walk keeps to the choices, and reports true figures" {
  for seed in 0..200 {
    district = awkward_district(seed)
    choices = Choices(district, any_time, 10)
    var fleet = Fleet(district, choices.by_school), rng = random.new(seed)
    walk = Walk { buses: 0, price: 5000.0, temperature: 5000.0, steps: 200 }
    trades = walk.run(district, choices, edit fleet, edit rng).trades
    expect not trades.is_empty()
    for trade in trades {
      for school, start in trade.starts { expect choices.by_school[school].has(start) }
      expect trade.buses == model.fewest_buses(district, trade.starts)
      expect trade.change == district.change(trade.starts)
    }
  }
}

test "every step keeps to the groups, the limit on tiers and the times that a tier may have" {
  for seed in 0..200 {
    var district = grouped_district(seed)
    district.policy.tier_limit = 1 + seed % 4
    obstacle.check(district, any_time) catch _ { continue }
    choices = Choices(district, any_time, 15)
    plans = Set.of(model.every_plan(district, any_time, 15))
    var rng = random.new(seed), moves = List<Move>(), starts = least_change.find(district, choices)
    for _ in 0..200 {
      propose(district, choices, starts, edit rng, edit moves)
      expect Set.of(moves.map(move => move.school)).size == moves.size
      for move in moves { starts[move.school] = move.start }
      expect plans.has(starts)
    }
  }
}

test "an exempt school gets its share of the steps between tiers" {
  var district = input.parse(example(), policy)
  district.policy.tier_limit = 2
  district.schools[1].group = :exempt
  choices = Choices(district, any_time, 5)
  starts = least_change.find(district, choices)
  var rng = random.new(0), moves = List<Move>(), count = 0
  for _ in 0..600 {
    propose(district, choices, starts, edit rng, edit moves)
    count += moves.count(move => move.school == 1)
  }

  // It's one of six schools.
  expect count >= 70
}
