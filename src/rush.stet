// Splits the day into parts whose buses can be counted apart.
import ./district { District, Period }

pub table Span | text: Str {
  morning      | "morning"
  afternoon    | "afternoon"
  whole_day    | "day"
}

pub data Rush { span: Span, routes: List<Size> }

// The schools' starts may be anywhere from `earliest` to `latest`. Usually any bus can then get
// from any morning route to any afternoon one, so the fleet is the larger of the morning's and the
// afternoon's. If not, as with a half-day kindergarten, the whole day is one rush.
pub fn split_day(district: District, earliest: [Int], latest: [Int]) -> List<Rush> {
  morning = routes_in(district, :morning)
  afternoon = routes_in(district, :afternoon)
  are_apart = morning.all(from => afternoon.all(to => {
    least_stagger = earliest[district.routes[to].school] - latest[district.routes[from].school]
    district.stagger_needed(from, to) is some(needed) and needed <= least_stagger
  }))

  if not are_apart {
    return [Rush { span: :whole_day, routes: morning + afternoon }]
  }

  [Rush { span: :morning, routes: morning }, Rush { span: :afternoon, routes: afternoon }]
}

fn routes_in(district: District, period: Period) -> List<Size> {
  var routes = List<Size>()
  for index, route in district.routes {
    if route.period == period { routes.push(index) }
  }

  routes
}
