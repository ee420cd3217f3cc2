// Finds the routes that set the size of the fleet.
import ./district { District }
import ./matching { Matching }
import ./rush { Rush, Span }

// A rush needs `buses`. No bus can run two of `routes`, even with others in between, and there's no
// larger set like that. It has a route for every bus, unless some connection can be made only by
// way of a third route.
pub data Peak { span: Span, buses: Size, routes: List<Size> }

pub fn find(district: District, starts: [Int]) -> List<Peak> {
  rush.split_day(district, starts, starts).map(each => peak_of(district, starts, each))
}

fn peak_of(district: District, starts: [Int], rush: Rush) -> Peak {
  // In this order, a route can only lead to a later one.
  routes = rush.routes.sorted_by(index => {
    route = district.routes[index]
    starts[route.school] + district.pickup_offset(route)
  })

  var direct = Matching(routes.size), indirect = Matching(routes.size)
  for from in reverse 0..routes.size {
    for to in from + 1..routes.size {
      if not district.connects(starts, routes[from], routes[to]) { continue }
      direct.link(from, to)
      indirect.link(from, to)
      indirect.link_onward(from, to)
    }
  }

  apart = indirect.unlinked_nodes().map(node => routes[node])
  Peak { span: rush.span, buses: direct.fewest_chains(), routes: apart.sorted() }
}
