// Why the checks in bottleneck.stet are enough.
part of bottleneck

spec fn size_of(routes: [Bool]) -> Int { routes.count(is_in => is_in) }

spec fn trips_in(routes: [Bool], bus: [Trip]) -> Int {
  bus.count(trip => routes.get(trip.route) == true)
}

spec fn can_follow(district: District, starts: [Int], from: Int, to: Int) -> Bool {
  0 <= from < district.routes.size
    and 0 <= to < district.routes.size
    and starts.size == district.schools.size
    and district.stagger_needed(from, to) is some(needed)
    and starts[district.routes[to].school] - starts[district.routes[from].school] >= needed
}

// On one bus, each trip in `routes` but the last is followed by one in `next`.
proof fn one_trip_is_last(
  district: District,
  bells: [Bells],
  routes: [Bool],
  next: [Bool],
  bus: [Trip],
) {
  require has_full_days(district, bells), can_run(district, bells, bus)
  require leads_only_to(district, first_bells(bells), routes, next)
  claim trips_in(routes, bus) - trips_in(next, bus)
    <= Int(bus.size > 0 and routes[bus[bus.size - 1].route])

  if bus.size > 1 {
    one_trip_is_last(district, bells, routes, next, bus[..bus.size - 1])

    // The search's test of a connection misses none that the rules allow.
    prove can_follow(district, first_bells(bells), bus[bus.size - 2].route, bus[bus.size - 1].route)
  }
}

spec fn runs_of(routes: [Bool], buses: [List<Trip>]) -> Int {
  buses.sum(bus => trips_in(routes, bus))
}

proof fn split_off_last(routes: [Bool], buses: [List<Trip>], last: Int) {
  require 0 <= last, routes.size == last + 1
  require buses.sum(bus => bus.count(trip => trip.route == last)) == 1
  claim runs_of(routes, buses) == runs_of(routes[..last], buses) + Int(routes[last])

  prove every bus in buses {
    trips_in(routes, bus)
      == trips_in(routes[..last], bus)
        + if routes[last] { bus.count(trip => trip.route == last) } else { 0 }
  }

  prove runs_of(routes, buses) == runs_of(routes[..last], buses) + Int(routes[last]) by {
    cases routes[last]
  }
}

// Between them, the buses make one trip for each route of a set.
proof fn one_trip_each(district: District, routes: [Bool], buses: [List<Trip>]) {
  require runs_each_route_once(district, buses), routes.size <= district.routes.size
  claim runs_of(routes, buses) == size_of(routes)

  if routes.size > 0 {
    one_trip_each(district, routes[..routes.size - 1], buses)
    split_off_last(routes, buses, routes.size - 1)
  }
}

proof fn some_buses_stop(
  district: District,
  bells: [Bells],
  routes: [Bool],
  next: [Bool],
  buses: [List<Trip>],
) {
  require has_full_days(district, bells), is_schedule(district, bells, buses)
  require leads_only_to(district, first_bells(bells), routes, next)
  claim buses.size >= size_of(routes) - size_of(next)

  one_trip_each(district, routes, buses)
  one_trip_each(district, next, buses)
  prove every bus in buses { trips_in(routes, bus) <= trips_in(next, bus) + 1 } by {
    one_trip_is_last(district, bells, routes, next, bus)
  }
}

// Once a bus has run one of `routes`, it stays in `onward`, where it can't reach another.
proof fn never_comes_back(
  district: District,
  bells: [Bells],
  routes: [Size],
  onward: [Bool],
  next: [Bool],
  bus: [Trip],
) {
  require has_full_days(district, bells), can_run(district, bells, bus)
  require leads_only_to(district, first_bells(bells), onward, next)
  require every route in routes { route < onward.size and onward[route] and not next[route] }
  require every route, is_next in next { not is_next or onward[route] }
  claim bus.count(trip => routes.has(trip.route))
    <= Int(bus.size > 0 and onward[bus[bus.size - 1].route])

  if bus.size > 1 {
    never_comes_back(district, bells, routes, onward, next, bus[..bus.size - 1])
  }
}
