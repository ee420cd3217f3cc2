import ./model
import ./plan
import ./samples { awkward_district }

test "every way to use the fewest buses passes the check, and no other does" {
  for seed in 0..300 {
    district = awkward_district(seed)
    starts = district.starts_today()
    bells = plan.bells_at(district, starts)
    fewest = model.fewest_buses(district, starts)
    for chains in model.every_chaining(district, starts) {
      buses = plan.schedule(district, bells, chains)
      expect shows_fewest(district, bells, buses) == (chains.size == fewest)
    }
  }
}

test "every set of routes that no bus can share passes the check, and no other does" {
  for seed in 0..300 {
    district = awkward_district(seed)
    starts = district.starts_today()
    bells = plan.bells_at(district, starts)
    all_routes = List<Size>.filled_by(district.routes.size, route => route)
    for members in 0..1 << all_routes.size {
      routes = all_routes.filter(route => ((members >> route) & 1) == 1)
      expect shows_apart(district, bells, routes) == model.are_apart(district, starts, routes)
    }

    expect not shows_apart(district, bells, [0, 0])
  }
}
