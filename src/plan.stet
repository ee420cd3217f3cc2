// A plan, and the rules that every plan keeps. Only this module can make one, so nothing that the
// search gets wrong can be offered to a district.
import ./clock { Minutes }
import ./district { District, are_tied, is_in_a_tier }

// A B plan holds high schools to a later morning, which is passed around as `high_school_start`.
// The A plans and a proposal have this in its place, and it rules out no start.
pub const any_time: Minutes = 0

claim every start: Minutes { start >= any_time }

// A school's first and last bell.
pub data Bells { start: Int, end: Int }

// One run of a route, from its first pickup to its last drop-off.
pub data Trip { route: Size, begins: Int, ends: Int }

// `bells` is in the order of the district's schools. Each bus has its trips in the order it runs
// them.
pub type Plan { pub readonly bells: List<Bells>, pub readonly buses: List<List<Trip>> }

pub spec fn first_bells(bells: [Bells]) -> [Int] { bells.map(day => day.start) }

pub type BrokenRule =
  | start_time
  | split_group
  | too_many_tiers
  | route_coverage
  | early_pickup
  | connection

pub spec fn has_full_days(district: District, bells: [Bells]) -> Bool {
  bells.size == district.schools.size and every index, school in district.schools {
    bells[index].end - bells[index].start == school.day_length
  }
}

spec fn keeps_school_days(district: District, high_school_start: Int, bells: [Bells]) -> Bool {
  has_full_days(district, bells) and every index, school in district.schools {
    school.earliest_start <= bells[index].start <= school.latest_start
      and (school.level is not :high or bells[index].start >= high_school_start)
  }
}

spec fn keeps_groups(district: District, bells: [Bells]) -> Bool {
  every school in 0..bells.size {
    every other in 0..bells.size {
      not are_tied(district, school, other) or bells[school].start == bells[other].start
    }
  }
}

// Each school that isn't exempt starts at one of these times.
pub spec fn starts_among(district: District, bells: [Bells], times: [Int]) -> Bool {
  every school, day in bells { not is_in_a_tier(district, school) or times.has(day.start) }
}

spec fn keeps_tier_limit(district: District, bells: [Bells]) -> Bool {
  limit = district.policy.tier_limit else return true
  any times: List<Int> { times.size <= limit and starts_among(district, bells, times) }
}

pub spec fn runs_each_route_once(district: District, buses: [List<Trip>]) -> Bool {
  every route in 0..district.routes.size {
    buses.sum(bus => bus.count(trip => trip.route == route)) == 1
  }
}

spec fn serves_its_school(district: District, bells: [Bells], trip: Trip) -> Bool {
  route = district.routes.get(trip.route) else return false
  day = bells.get(route.school) else return false
  trip.ends - trip.begins == route.minutes and match route.period {
    :morning => trip.ends == day.start - district.policy.arrive_early
    :afternoon => trip.begins == day.end
  }
}

spec fn leaves_time(district: District, previous: Trip, next: Trip) -> Bool {
  previous.route < district.routes.size
    and next.route < district.routes.size
    and district.travel_minutes(previous.route, next.route) is some(minutes)
    and previous.ends + minutes <= next.begins
}

spec fn makes_its_connections(district: District, bus: [Trip]) -> Bool {
  every index in 1..bus.size { leaves_time(district, bus[index - 1], bus[index]) }
}

// One bus could make these trips, in this order.
pub spec fn can_run(district: District, bells: [Bells], bus: [Trip]) -> Bool {
  makes_its_connections(district, bus)
    and every trip in bus { serves_its_school(district, bells, trip) }
}

// These buses get all the routes run. The bells needn't be allowed ones, as today's may not be.
pub spec fn is_schedule(district: District, bells: [Bells], buses: [List<Trip>]) -> Bool {
  runs_each_route_once(district, buses) and every bus in buses { can_run(district, bells, bus) }
}

pub spec fn keeps_the_rules(district: District, high_school_start: Int, plan: Plan) -> Bool {
  keeps_school_days(district, high_school_start, plan.bells)
    and keeps_groups(district, plan.bells)
    and keeps_tier_limit(district, plan.bells)
    and is_schedule(district, plan.bells, plan.buses)
    and every bus in plan.buses {
      every trip in bus { trip.begins >= district.policy.earliest_pickup }
    }
}

spec fn has_no_overlap(bus: [Trip]) -> Bool {
  every later in 0..bus.size {
    every earlier in 0..later { bus[earlier].ends <= bus[later].begins }
  }
}

// Makes a plan from each school's start and each bus's routes, or fails with a rule that it breaks.
pub fn Plan.new(
  district: District,
  high_school_start: Minutes,
  starts: [Int],
  chains: [List<Size>],
) -> Plan {
  require starts.size == district.schools.size
  claim if succeeds { keeps_the_rules(district, high_school_start, result) }
  claim if succeeds { first_bells(result.bells) == starts }

  // The harms, without regard to how the times were worked out. No bus is in two places at once.
  claim if succeeds {
    every bus in result.buses { has_no_overlap(bus) }
  }

  // No child rides a bus while their school is in session.
  claim if succeeds {
    every bus in result.buses {
      every trip in bus {
        day = result.bells[district.routes[trip.route].school]
        trip.ends <= day.start or trip.begins >= day.end
      }
    }
  }

  bells = bells_at(district, starts)
  check_starts(district, high_school_start, bells)
  check_groups(district, bells)
  check_tiers(district, bells)
  buses = schedule(district, bells, chains)
  if buses.any(bus => bus.any(trip => trip.begins < district.policy.earliest_pickup)) {
    fail BrokenRule.early_pickup
  }

  Plan { bells, buses }
}

pub fn bells_at(district: District, starts: [Int]) -> List<Bells> {
  require starts.size == district.schools.size
  claim has_full_days(district, result) and first_bells(result) == starts

  List.filled_by(starts.size, school => {
    Bells { start: starts[school], end: starts[school] + district.schools[school].day_length }
  })
}

// Gives each bus's routes their times, or fails with a rule that they break.
pub fn schedule(district: District, bells: [Bells], chains: [List<Size>]) -> List<List<Trip>> {
  proved require has_full_days(district, bells)
  claim if succeeds { is_schedule(district, bells, result) }
  claim if succeeds {
    every bus in result { has_no_overlap(bus) }
  }

  var buses = List<List<Trip>>()
  for chain in chains { buses.push(trips_of_bus(district, bells, chain)) }
  check_coverage(district, buses)
  buses
}

fn check_starts(district: District, high_school_start: Minutes, bells: [Bells]) {
  proved require has_full_days(district, bells)
  claim succeeds == keeps_school_days(district, high_school_start, bells)

  for index, school in district.schools {
    start = bells[index].start
    if not school.earliest_start <= start <= school.latest_start { fail BrokenRule.start_time }
    if school.level is :high and start < high_school_start { fail BrokenRule.start_time }
  }
}

fn check_groups(district: District, bells: [Bells]) {
  proved require has_full_days(district, bells)
  claim succeeds == keeps_groups(district, bells)

  for school, day in bells {
    for other in district.tied_to(school) {
      if bells[other].start != day.start { fail BrokenRule.split_group }
    }
  }
}

fn check_tiers(district: District, bells: [Bells]) {
  proved require has_full_days(district, bells)
  claim if succeeds { keeps_tier_limit(district, bells) }

  limit = district.policy.tier_limit else return
  times = district.tier_times(bells.map(day => day.start))
  if times.size > limit { fail BrokenRule.too_many_tiers }
}

fn check_coverage(district: District, buses: [List<Trip>]) {
  claim succeeds == runs_each_route_once(district, buses)

  for route in 0..district.routes.size {
    runs = buses.sum(bus => bus.count(trip => trip.route == route))
    if runs != 1 { fail BrokenRule.route_coverage }
  }
}

fn trips_of_bus(district: District, bells: [Bells], chain: [Size]) -> List<Trip> {
  proved require has_full_days(district, bells)
  claim if succeeds { can_run(district, bells, result) and has_no_overlap(result) }

  var trips = List<Trip>()
  for index in chain {
    route = district.routes[index]
    begins = bells[route.school].start + district.pickup_offset(route)
    if trips.last() is some(previous) {
      travel = district.travel_minutes(previous.route, index) else fail BrokenRule.connection
      if previous.ends + travel > begins { fail BrokenRule.connection }
    }

    trips.push(Trip { route: index, begins, ends: begins + route.minutes })
  }

  trips
}
