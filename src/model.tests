// Slow and obvious answers, worked out from the spec's words and none of the program's functions.
import ./district { District }

// Returns a route's first pickup and last drop-off.
fn times(district: District, starts: [Int], index: Size) -> (Int, Int) {
  route = district.routes[index]
  if route.period is :morning {
    arrival = starts[route.school] - district.policy.arrive_early
    return (arrival - route.minutes, arrival)
  }

  dismissal = starts[route.school] + district.schools[route.school].day_length
  (dismissal, dismissal + route.minutes)
}

fn travel(district: District, from: Size, to: Size) -> Int? {
  if district.travel[from][to] is some(minutes) { return Int(minutes) }
  periods = (district.routes[from].period, district.routes[to].period)
  if periods is (:morning, :afternoon) { district.policy.midday_travel } else { none }
}

// Returns the minutes that all the buses spend between routes.
pub fn driving(district: District, buses: [List<Size>]) -> Int {
  var total = 0
  for bus in buses {
    for at in 1..bus.size {
      total += travel(district, bus[at - 1], bus[at]) else panic("no bus makes that trip")
    }
  }

  total
}

pub fn can_follow(district: District, starts: [Int], from: Size, to: Size) -> Bool {
  travel(district, from, to) is some(minutes)
    and times(district, starts, from).1 + minutes <= times(district, starts, to).0
}

fn can_share(district: District, starts: [Int], from: Size, to: Size) -> Bool {
  for next in 0..district.routes.size {
    if not can_follow(district, starts, from, next) { continue }
    if next == to or can_share(district, starts, next, to) { return true }
  }

  false
}

pub fn are_apart(district: District, starts: [Int], routes: [Size]) -> Bool {
  routes.all(from => routes.all(to => not can_share(district, starts, from, to)))
}

// Takes the routes in order of time, and tries each on every bus so far, and on a new one.
pub fn fewest_buses(district: District, starts: [Int]) -> Int {
  var routes = List<Size>.filled_by(district.routes.size, index => index)
  routes.sort_by(route => times(district, starts, route).0)
  var last_routes = List<Size>(), best = routes.size
  try_every_bus(district, starts, routes, edit last_routes, edit best)
  best
}

fn try_every_bus(
  district: District,
  starts: [Int],
  routes: [Size],
  edit last_routes: List<Size>,
  edit best: Int,
) {
  if last_routes.size >= best { return }
  route = routes.first() else {
    best = last_routes.size
    return
  }

  for bus in 0..last_routes.size {
    previous = last_routes[bus]
    if can_follow(district, starts, previous, route) {
      last_routes[bus] = route
      try_every_bus(district, starts, routes[1..], edit last_routes, edit best)
      last_routes[bus] = previous
    }
  }

  last_routes.push(route)
  try_every_bus(district, starts, routes[1..], edit last_routes, edit best)
  _ = last_routes.pop()
}

// Returns every way to chain the routes onto buses, however many buses it takes.
pub fn every_chaining(district: District, starts: [Int]) -> List<List<List<Size>>> {
  routes = List<Size>.filled_by(district.routes.size, index => index)
  var ways: List<List<List<Size>>> = [[]]
  for route in routes.sorted_by(route => times(district, starts, route).0) {
    var longer = List<List<List<Size>>>()
    for buses in ways {
      longer.push(buses + [[route]])
      for at, bus in buses {
        if not can_follow(district, starts, bus[bus.size - 1], route) { continue }
        var way = copy buses
        way[at].push(route)
        longer.push(way)
      }
    }

    ways = longer
  }

  ways
}

// Returns every way to give each school one of its possible starts.
pub fn combinations(possible_starts: [List<Int>]) -> List<List<Int>> {
  if possible_starts.is_empty() { return [[]] }
  var all = List<List<Int>>()
  for rest in combinations(possible_starts[1..]) {
    for start in possible_starts[0] { all.push([start] + rest) }
  }

  all
}

fn change(district: District, starts: [Int]) -> Int {
  var total = 0
  for index, school in district.schools {
    moved = max(starts[index], school.start_today) - min(starts[index], school.start_today)
    total += moved * school.students
  }

  total
}

// Returns the buses and the change of each plan that no other beats, with the most buses first.
pub fn best_trades(district: District, plans: [List<Int>]) -> List<(Int, Int)> {
  var outcomes = Set<(Int, Int)>()
  for starts in plans {
    outcomes.add((fewest_buses(district, starts), change(district, starts)))
  }

  all = outcomes.keys()
  all.filter(a => not all.any(b => b != a and b.0 <= a.0 and b.1 <= a.1)).sorted().reversed()
}

// The schools that share a first bell with this one because they have to.
pub fn bell_mates(district: District, school: Size) -> List<Size> {
  group = district.schools[school].group
  List<Size>.filled_by(district.schools.size, other => other).filter(other => {
    other == school or (group is :named(_) and district.schools[other].group == group)
  })
}

// Returns the minutes from 7:00 to 10:00 that are allowed for a school.
pub fn allowed_starts(district: District, high_school_start: Int, index: Size) -> List<Int> {
  school = district.schools[index]
  List.filled_by(181, minute => 420 + minute).filter(start => {
    starts = List.filled(district.schools.size, start)
    school.earliest_start <= start <= school.latest_start
      and (school.level != :high or start >= high_school_start)
      and List<Size>.filled_by(district.routes.size, route => route).all(route => {
        district.routes[route].school != index
          or times(district, starts, route).0 >= district.policy.earliest_pickup
      })
  })
}

// Returns the times that these schools may share. Of those allowed for all, they're the multiples
// of the step and their starts today, or else just the first.
fn shared_times(district: District, allowed: [List<Int>], schools: [Size], step: Int) -> List<Int> {
  common = allowed[schools[0]].filter(time => schools.all(school => allowed[school].has(time)))
  wanted = common.filter(time => {
    time % step == 0 or schools.any(school => district.schools[school].start_today == time)
  })

  if wanted.is_empty() { copy common.first_items(1) } else { wanted }
}

// Returns the starts of every plan that the rules and the choice of times allow.
pub fn every_plan(district: District, high_school_start: Int, step: Int) -> List<List<Int>> {
  schools = List<Size>.filled_by(district.schools.size, school => school)
  allowed = schools.map(school => allowed_starts(district, high_school_start, school))
  tiered = schools.filter(school => district.schools[school].group != :exempt)
  limit = district.policy.tier_limit
  var possible_starts = schools.map(school => {
    shared_times(district, allowed, bell_mates(district, school), step)
  })

  // A school may have any time that some set of schools could share with it.
  if limit is not none {
    for set in combinations(tiered.map(_ => [0, 1]))[1..] {
      members = tiered.filter(school => set[tiered.find(school) else panic("it's there")] == 1)
      for time in shared_times(district, allowed, members, step) {
        for school in members { possible_starts[school].push_unique(time) }
      }
    }
  }

  combinations(possible_starts).filter(starts => {
    keeps_groups = schools.all(school => {
      bell_mates(district, school).all(other => starts[other] == starts[school])
    })

    most = limit else return keeps_groups
    times = Set.of(tiered.map(school => starts[school]))
    keeps_groups and times.size <= most and times.all(time => {
      members = tiered.filter(school => starts[school] == time)
      shared_times(district, allowed, members, step).has(time)
    })
  })
}

// Says whether a plan may have these starts, whatever minutes they're at.
pub fn keeps_the_rules(district: District, high_school_start: Int, starts: [Int]) -> Bool {
  var tiers = Set<Int>()
  for school, start in starts {
    if not allowed_starts(district, high_school_start, school).has(start) { return false }
    if bell_mates(district, school).any(other => starts[other] != start) { return false }
    if district.schools[school].group != :exempt { tiers.add(start) }
  }

  if district.policy.tier_limit is some(limit) { tiers.size <= limit } else { true }
}

// Says whether the tier at this time may have it. It's none if there's no such tier.
fn tier_may_have(
  district: District,
  high_school_start: Int,
  step: Int,
  starts: [Int],
  time: Int,
) -> Bool? {
  schools = List<Size>.filled_by(starts.size, school => school)
  members = schools.filter(school => {
    starts[school] == time and district.schools[school].group != :exempt
  })

  if district.policy.tier_limit is none or members.is_empty() { return none }
  allowed = schools.map(school => allowed_starts(district, high_school_start, school))
  shared_times(district, allowed, members, step).has(time)
}

// Returns the schools that could go back to today's start, taking only their group with them, and
// so spare families some change. That mustn't break a rule, cost the tier that they leave its right
// to its time, or need more buses.
pub fn moved_for_nothing(
  district: District,
  high_school_start: Int,
  step: Int,
  starts: [Int],
) -> List<Size> {
  List<Size>.filled_by(starts.size, school => school).filter(school => {
    var back = copy starts
    for mate in bell_mates(district, school) { back[mate] = district.schools[school].start_today }
    change(district, back) < change(district, starts)
      and keeps_the_rules(district, high_school_start, back)
      and not (tier_may_have(district, high_school_start, step, starts, starts[school]) == true
        and tier_may_have(district, high_school_start, step, back, starts[school]) == false)
      and fewest_buses(district, back) <= fewest_buses(district, starts)
  })
}
