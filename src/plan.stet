// A plan, and the rules that every plan keeps. Only this module can make one, so nothing that the
// search gets wrong can be offered to a district.
import ./clock { Minutes }
import ./district { District }

// A school's first and last bell.
pub data Bells { start: Int, end: Int }

// One run of a route, from its first pickup to its last drop-off.
pub data Trip { route: Size, begins: Int, ends: Int }

// `bells` is in the order of the district's schools. Each bus has its trips in the order it runs
// them.
pub type Plan { pub readonly bells: List<Bells>, pub readonly buses: List<List<Trip>> }

pub spec fn first_bells(bells: [Bells]) -> [Int] { bells.map(day => day.start) }

pub type BrokenRule = start_time | route_coverage | early_pickup | connection

spec fn keeps_school_days(district: District, high_school_start: Int, bells: [Bells]) -> Bool {
  bells.size == district.schools.size and every index, school in district.schools {
    school.earliest_start <= bells[index].start <= school.latest_start
      and bells[index].end - bells[index].start == school.day_length
      and (school.level is not :high or bells[index].start >= high_school_start)
  }
}

spec fn runs_each_route_once(district: District, buses: [List<Trip>]) -> Bool {
  every route in 0..district.routes.size {
    buses.sum(bus => bus.count(trip => trip.route == route)) == 1
  }
}

spec fn serves_its_school(district: District, bells: [Bells], trip: Trip) -> Bool {
  route = district.routes.get(trip.route) else return false
  day = bells.get(route.school) else return false
  trip.begins >= district.policy.earliest_pickup
    and trip.ends - trip.begins == route.minutes
    and match route.period {
      :morning => trip.ends == day.start - district.policy.arrive_early
      :afternoon => trip.begins == day.end
    }
}

spec fn leaves_time(district: District, previous: Trip, next: Trip) -> Bool {
  previous.route < district.routes.size
    and next.route < district.routes.size
    and district.travel_minutes(previous.route, next.route) is some(minutes)
    and previous.ends + minutes <= next.begins
}

spec fn makes_its_connections(district: District, bus: [Trip]) -> Bool {
  every index in 1..bus.size { leaves_time(district, bus[index - 1], bus[index]) }
}

pub spec fn keeps_the_rules(district: District, high_school_start: Int, plan: Plan) -> Bool {
  keeps_school_days(district, high_school_start, plan.bells)
    and runs_each_route_once(district, plan.buses)
    and every bus in plan.buses {
      makes_its_connections(district, bus)
        and every trip in bus { serves_its_school(district, plan.bells, trip) }
    }
}

// Makes a plan from each school's start and each bus's routes, or fails with a rule that it breaks.
pub fn Plan.new(
  district: District,
  high_school_start: Minutes,
  starts: [Int],
  chains: [List<Size>],
) -> Plan {
  require starts.size == district.schools.size
  claim if succeeds { keeps_the_rules(district, high_school_start, result) }
  claim if succeeds { first_bells(result.bells) == starts }

  // The harms, without regard to how the times were worked out. No bus is in two places at once.
  claim if succeeds {
    every bus in result.buses {
      every later in 0..bus.size {
        every earlier in 0..later { bus[earlier].ends <= bus[later].begins }
      }
    }
  }

  // No child rides a bus while their school is in session.
  claim if succeeds {
    every bus in result.buses {
      every trip in bus {
        day = result.bells[district.routes[trip.route].school]
        trip.ends <= day.start or trip.begins >= day.end
      }
    }
  }

  bells = List.filled_by(starts.size, school => {
    Bells { start: starts[school], end: starts[school] + district.schools[school].day_length }
  })

  check_starts(district, high_school_start, bells)
  var buses = List<List<Trip>>()
  for chain in chains { buses.push(trips_of_bus(district, bells, chain)) }
  check_coverage(district, buses)
  Plan { bells, buses }
}

fn check_starts(district: District, high_school_start: Minutes, bells: [Bells]) {
  for index, school in district.schools {
    start = bells[index].start
    if not school.earliest_start <= start <= school.latest_start { fail BrokenRule.start_time }
    if school.level is :high and start < high_school_start { fail BrokenRule.start_time }
  }
}

fn check_coverage(district: District, buses: [List<Trip>]) {
  claim succeeds == runs_each_route_once(district, buses)

  for route in 0..district.routes.size {
    runs = buses.sum(bus => bus.count(trip => trip.route == route))
    if runs != 1 { fail BrokenRule.route_coverage }
  }
}

fn trips_of_bus(district: District, bells: [Bells], chain: [Size]) -> List<Trip> {
  proved require keeps_school_days(district, 0, bells)
  claim if succeeds { makes_its_connections(district, result) }
  claim if succeeds {
    every trip in result { serves_its_school(district, bells, trip) }
  }

  claim if succeeds {
    every later in 0..result.size {
      every earlier in 0..later { result[earlier].ends <= result[later].begins }
    }
  }

  var trips = List<Trip>()
  for index in chain {
    route = district.routes[index]
    begins = bells[route.school].start + district.pickup_offset(route)
    if begins < district.policy.earliest_pickup { fail BrokenRule.early_pickup }
    if trips.last() is some(previous) {
      travel = district.travel_minutes(previous.route, index) else fail BrokenRule.connection
      if previous.ends + travel > begins { fail BrokenRule.connection }
    }

    trips.push(Trip { route: index, begins, ends: begins + route.minutes })
  }

  trips
}
