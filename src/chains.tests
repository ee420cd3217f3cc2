import ./input
import ./model
import ./samples { awkward_district, policy, two_schools }

test "staggered schools share a bus, which takes the shorter way" {
  buses = fewest_buses(input.parse(two_schools(), policy), [540, 450])
  expect buses.size == 2
  expect buses[0][..2] == [2, 1]  // From Oak, it's 5 minutes to N2-am and 15 to N1-am.
}

test "uses as few buses as trying every way does" {
  for seed in 0..500 {
    district = awkward_district(seed)
    starts = district.starts_today()
    buses = fewest_buses(district, starts)
    expect buses.size == model.fewest_buses(district, starts)
    expect buses.flat_map(bus => bus).sorted() == List<Size>.filled_by(district.routes.size, i => i)
    for bus in buses {
      for at in 1..bus.size {
        expect model.can_follow(district, starts, bus[at - 1], bus[at])
      }
    }
  }
}

test "of the ways to use the fewest buses, it drives the least" {
  for seed in 0..300 {
    district = awkward_district(seed)
    starts = district.starts_today()
    ways = model.every_chaining(district, starts)
    buses = fewest_buses(district, starts)
    expect (buses.size, model.driving(district, buses))
      == ways.map(way => (way.size, model.driving(district, way))).min()
  }
}
