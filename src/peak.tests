import ./input
import ./model
import ./samples { awkward_district, policy, two_schools }

test "a route that can share a bus isn't in the peak" {
  // After Oak's route, there's time to reach N2 in the morning, and either in the afternoon.
  peaks = find(input.parse(two_schools(), policy), [485, 450])
  expect peaks == [
    Peak { span: :morning, buses: 2, routes: [0, 1] },
    Peak { span: :afternoon, buses: 2, routes: [3, 4] },
  ]
}

test "the peak is the largest set of routes of which no two can share a bus" {
  for seed in 0..500 {
    district = awkward_district(seed)
    starts = district.starts_today()
    peaks = find(district, starts)
    expect peaks.map(peak => peak.buses).max() == model.fewest_buses(district, starts)
    for peak in peaks { expect model.are_apart(district, starts, peak.routes) }

    all_routes = List<Size>.filled_by(district.routes.size, route => route)
    for members in 0..1 << all_routes.size {
      routes = all_routes.filter(route => ((members >> route) & 1) == 1)
      if model.are_apart(district, starts, routes) {
        expect peaks.any(peak => peak.routes.size >= routes.size)
      }
    }
  }
}

test "each rush needs as few buses as any way of chaining the routes gives it" {
  for seed in 0..300 {
    district = awkward_district(seed)
    starts = district.starts_today()
    ways = model.every_chaining(district, starts)
    for peak in find(district, starts) {
      in_rush =
        district.routes.map(route => peak.span is :whole_day or peak.span.name == route.period.name)
      expect peak.buses == ways.map(way => way.count(bus => bus.any(route => in_rush[route]))).min()
      expect peak.routes.all(route => in_rush[route])
    }
  }
}
