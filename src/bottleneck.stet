// Checks what the report says that no bus can do, however the routes are chained. Each check looks
// for a set of routes that shows it. That search needs no proof, since a wrong set shows nothing.
//
// A set of routes here has a Bool for each of the district's routes.
part proofs/bottleneck

import ./district { District }
import ./plan {
  Bells, Trip, can_run, first_bells, has_full_days, is_schedule, runs_each_route_once,
}

// This many buses can run the routes at these bells, and no fewer can.
pub spec fn is_fewest(district: District, bells: [Bells], count: Int) -> Bool {
  (any buses: List<List<Trip>> { is_schedule(district, bells, buses) and buses.size == count })
    and every buses: List<List<Trip>> {
      not is_schedule(district, bells, buses) or buses.size >= count
    }
}

// After any route, a bus either stops for the day or goes on to a route that no other bus runs. So
// if 30 routes lead to only 12, there have to be 18 buses. By König's theorem, some set of routes
// accounts for every bus in that way, unless there's one to spare.
pub fn shows_fewest(district: District, bells: [Bells], buses: List<List<Trip>>) -> Bool {
  proved require has_full_days(district, bells) and is_schedule(district, bells, buses)
  claim if result { is_fewest(district, bells, buses.size) }

  starts = bells.map(day => day.start)
  crowded = crowded_routes(district, starts, buses)
  next = routes_after(district, starts, crowded)
  prove every other: List<List<Trip>> {
    if is_schedule(district, bells, other) { other.size >= size_of(crowded) - size_of(next) }
  } by {
    some_buses_stop(district, bells, crowded, next, other)
  }

  crowded.count(is_in => is_in) - next.count(is_in => is_in) >= buses.size
}

// No bus can run two of these routes, even with others in between.
pub spec fn are_apart(district: District, bells: [Bells], routes: [Size]) -> Bool {
  (every route in routes { route < district.routes.size and routes.count_of(route) == 1 })
    and every bus: List<Trip> {
      not can_run(district, bells, bus) or bus.count(trip => routes.has(trip.route)) <= 1
    }
}

// Finds all the routes that a bus could go on to from `routes`, and sees that none leads back in.
pub fn shows_apart(district: District, bells: [Bells], routes: [Size]) -> Bool {
  proved require has_full_days(district, bells)
  claim if result { are_apart(district, bells, routes) }

  starts = bells.map(day => day.start)
  onward = explore(district, starts, routes, to => to)
  next = routes_after(district, starts, onward)
  for route in routes {
    if routes.count(other => other == route) != 1 { return false }
    if not onward[route] or next[route] { return false }
  }

  for route, is_next in next {
    if is_next and not onward[route] { return false }
  }

  prove every bus: List<Trip> {
    if can_run(district, bells, bus) { bus.count(trip => routes.has(trip.route)) <= 1 }
  } by {
    never_comes_back(district, bells, routes, onward, next, bus)
  }

  true
}

// `next` has every route that a bus could run straight after one of `routes`.
spec fn leads_only_to(district: District, starts: [Int], routes: [Bool], next: [Bool]) -> Bool {
  routes.size == district.routes.size
    and next.size == routes.size
    and every from in 0..routes.size {
      every to in 0..routes.size {
        not routes[from] or next[to] or not can_follow(district, starts, from, to)
      }
    }
}

fn routes_after(district: District, starts: [Int], routes: [Bool]) -> List<Bool> {
  require routes.size == district.routes.size
  claim leads_only_to(district, starts, routes, result)

  var next = List.filled(routes.size, false)
  for from, is_in in routes {
    if not is_in { continue }
    for to in 0..routes.size {
      if not next[to] and district.connects(starts, from, to) { next[to] = true }
    }
  }

  next
}

// Returns the routes that end a bus's day, and those that would if another took over what they lead
// to.
fn crowded_routes(district: District, starts: [Int], buses: [List<Trip>]) -> List<Bool> {
  var previous = List<Size?>.filled(district.routes.size, none)
  for bus in buses {
    for at in 1..bus.size { previous[bus[at].route] = bus[at - 1].route }
  }

  explore(district, starts, buses.filter_map(bus => bus.last()?.route), to => previous[to])
}

// Returns the smallest set that has `first`, and `brings(to)` for each route that its own lead to.
fn explore(
  district: District,
  starts: [Int],
  first: [Size],
  brings: fn(Size) -> Size?,
) -> List<Bool> {
  claim result.size == district.routes.size

  var found = List.filled(district.routes.size, false), waiting = copy first
  for route in first { found[route] = true }
  while waiting.pop() is some(from) {
    for to in 0..found.size {
      if brings(to) is some(route) and not found[route] and district.connects(starts, from, to) {
        found[route] = true
        waiting.push(route)
      }
    }
  }

  found
}
