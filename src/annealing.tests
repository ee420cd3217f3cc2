import ./model
import ./samples { awkward_district }

test "a walk keeps to the choices, and reports true figures" {
  for seed in 0..200 {
    district = awkward_district(seed)
    choices = Choices(district, 0, 10)
    var fleet = Fleet(district, choices.by_school), rng = random.new(seed)
    walk = Walk { buses: 0, price: 5000.0, temperature: 5000.0, steps: 200 }
    trades = walk.run(district, choices, edit fleet, edit rng).trades
    expect not trades.is_empty()
    for trade in trades {
      for school, start in trade.starts { expect choices.by_school[school].has(start) }
      expect trade.buses == model.fewest_buses(district, trade.starts)
      expect trade.change == district.change(trade.starts)
    }
  }
}
