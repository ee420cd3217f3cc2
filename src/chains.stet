// Chains routes onto buses, once the bell times are chosen.
import graph
import ./clock
import ./district { District }

// Returns each bus's routes, in the order of the buses' first pickups. It uses the fewest buses
// possible, and of the ways to do that, one with the least driving between routes.
//
// Each route is assigned the route that comes next on its bus. An assignment that can't be driven
// ends the bus's day, and costs more than all the driving could.
pub fn fewest_buses(district: District, starts: [Int]) -> List<List<Size>> {
  count = district.routes.size
  cost_of_a_bus = u32(count * clock.minutes_per_day + 1)
  var costs = List.filled(count * count, cost_of_a_bus)
  for from in 0..count {
    for to in 0..count {
      if district.connects(starts, from, to) and district.travel_minutes(from, to) is some(travel) {
        costs[from * count + to] = u32(travel)
      }
    }
  }

  var next = List<Size?>.filled(count, none), is_first = List.filled(count, true)
  for from, assigned in graph.min_cost_assignment(count, count, costs) {
    if assigned is some(to) and costs[from * count + to] < cost_of_a_bus {
      next[from] = to
      is_first[to] = false
    }
  }

  var buses = List<List<Size>>()
  for route in 0..count {
    if is_first[route] { buses.push(chain_from(route, next)) }
  }

  buses.sort_by(bus => {
    first = district.routes[bus[0]]
    starts[first.school] + district.pickup_offset(first)
  })

  buses
}

fn chain_from(first: Size, next: [Size?]) -> List<Size> {
  var chain: List<Size> = [first]
  while next[chain[chain.size - 1]] is some(route) { chain.push(route) }
  chain
}
