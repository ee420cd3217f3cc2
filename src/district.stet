// What the education office knows about a district.
import ./clock { Minutes }

pub type Level = elementary | middle | high | other

// A morning route ends at its school, and an afternoon route begins there.
pub type Period = morning | afternoon

pub type Students = Int where 1 <= it <= u32.max_value()
pub type Length = Int where 1 <= it <= clock.minutes_per_day
pub type TierCount = Int where it >= 1

// Schools whose group has the same name share a first bell. An exempt school is one that the
// district only buses, so it's in no group and no tier.
pub type Group = ungrouped | named(Text) | exempt

pub data School {
  name: Text,
  level: Level,
  students: Students,
  start_today: Minutes,
  day_length: Length,
  earliest_start: Minutes,
  latest_start: Minutes,
  group: Group = :ungrouped,
}

// `school` is a position in the district's list of schools.
pub data Route { name: Text, school: Size, period: Period, minutes: Length }

pub data Policy {
  earliest_pickup: Minutes,
  // How long before the first bell a morning route ends.
  arrive_early: Minutes,
  // The travel time from a morning route to an afternoon route, where none is listed.
  midday_travel: Minutes,
  // The most tiers that a plan may have. A tier is all the schools that share a first bell, apart
  // from exempt ones.
  tier_limit: TierCount? = none,
}

// `travel[from][to]` is the listed minutes from the end of one route to the beginning of another.
pub data District {
  schools: List<School>,
  routes: List<Route>,
  travel: List<List<u16?>>,
  policy: Policy,
}
  where every route in routes { route.school < schools.size },
    travel.size == routes.size,
    every row in travel { row.size == routes.size }

// Returns none if the time isn't known, in which case no bus may make that trip.
pub fn District.travel_minutes(self, from: Size, to: Size) -> Int? {
  require from < @routes.size, to < @routes.size
  claim if result is some(minutes) { minutes >= 0 }

  // A listed time is always used, and the only one that's ever assumed is the midday one.
  claim if @travel[from][to] is some(listed) { result == Int(listed) }
  claim if @travel[from][to] is none and result is some(assumed) {
    assumed == @policy.midday_travel
      and @routes[from].period is :morning
      and @routes[to].period is :afternoon
  }

  // That one is never missing, or the fewest buses would be more than they need to be.
  claim if @routes[from].period is :morning and @routes[to].period is :afternoon {
    result is not none
  }

  if @travel[from][to] is some(listed) { return Int(listed) }
  is_midday = @routes[from].period is :morning and @routes[to].period is :afternoon
  if is_midday { @policy.midday_travel } else { none }
}

// Returns when a route picks up its first child, in minutes after its school starts. That's
// negative for a morning route.
pub fn District.pickup_offset(self, route: Route) -> Int {
  require route.school < @schools.size

  match route.period {
    :morning => -@policy.arrive_early - route.minutes
    :afternoon => @schools[route.school].day_length
  }
}

// Returns how much later `to`'s school has to start than `from`'s for one bus to run the two routes
// in turn. It may be negative, and it's none if the travel time isn't known.
pub fn District.stagger_needed(self, from: Size, to: Size) -> Int? {
  travel = try @travel_minutes(from, to)
  @pickup_offset(@routes[from]) + @routes[from].minutes + travel - @pickup_offset(@routes[to])
}

// Says whether one bus can run `from` and then `to`, given each school's start.
pub fn District.connects(self, starts: [Int], from: Size, to: Size) -> Bool {
  @stagger_needed(from, to) is some(needed)
    and starts[@routes[to].school] - starts[@routes[from].school] >= needed
}

// These are one school, or two of the same group.
pub spec fn are_tied(district: District, school: Int, other: Int) -> Bool {
  first = district.schools.get(school) else return false
  second = district.schools.get(other) else return false
  school == other or (first.group is :named(_) and first.group == second.group)
}

// Returns the schools of this one's group, or just this one if it's in none.
pub fn District.tied_to(self, school: Size) -> List<Size> {
  require school < @schools.size
  claim every other: Size { result.has(other) == are_tied(self, school, other) }

  group = @schools[school].group
  if group is not :named(_) { return [school] }
  var tied = List<Size>()
  for index, other in @schools {
    if other.group == group { tied.push(index) }
  }

  tied
}

// It's the first school of its group, or is in none.
pub spec fn leads(district: District, school: Int) -> Bool {
  0 <= school < district.schools.size
    and every earlier in 0..school { not are_tied(district, school, earlier) }
}

// Returns the first school of each group, and each school that's in none, in order.
pub fn District.leaders(self) -> List<Size> {
  claim every school: Size { result.has(school) == leads(self, school) }

  var leaders = List<Size>()
  for school in 0..@schools.size {
    if @tied_to(school).all(other => other >= school) { leaders.push(school) }
  }

  leaders
}

pub spec fn is_in_a_tier(district: District, school: Int) -> Bool {
  district.schools.get(school) is some(found) and found.group is not :exempt
}

pub fn District.tiered_schools(self) -> List<Size> {
  List<Size>
    .filled_by(@schools.size, school => school)
    .filter(school => @schools[school].group is not :exempt)
}

// Returns the schools of the tier that these starts make at this time.
pub fn District.tier_at(self, starts: [Int], time: Int) -> List<Size> {
  var schools = List<Size>()
  for school, start in starts {
    if start == time and @schools[school].group is not :exempt { schools.push(school) }
  }

  schools
}

// These are the times of the tiers that the starts make, once each.
pub spec fn are_the_tiers(district: District, starts: [Int], times: [Int]) -> Bool {
  (every school, start in starts { not is_in_a_tier(district, school) or times.has(start) })
    and every later, time in times {
      (any school, start in starts { is_in_a_tier(district, school) and start == time })
        and every earlier in 0..later { times[earlier] != time }
    }
}

// Returns the times of the tiers that these starts make, in no particular order.
pub fn District.tier_times(self, starts: [Int]) -> List<Int> {
  require starts.size == @schools.size
  claim are_the_tiers(self, starts, result)

  var times = List<Int>()
  for school, start in starts {
    if @schools[school].group is not :exempt { times.push_unique(start) }
  }

  times
}

pub fn District.starts_today(self) -> List<Int> { @schools.map(school => school.start_today) }

// Gives all these schools one start.
pub fn set_start(edit starts: [Int], schools: [Size], start: Int) {
  for school in schools { starts[school] = start }
}

// The change for a school's families, in student-minutes. Earlier and later count the same.
pub fn School.change(self, start: Int) -> Int { @students * (start - @start_today).abs() }

// The change for these schools' families, if they all start at this time.
pub fn District.change_at(self, schools: [Size], start: Int) -> Int {
  schools.sum(school => @schools[school].change(start))
}

// Each school's students, times how far its start is from today's.
pub spec fn student_minutes(district: District, starts: [Int]) -> Int {
  range_list(0, min(district.schools.size, starts.size)).sum(index => {
    school = district.schools[index]
    school.students * max(starts[index] - school.start_today, school.start_today - starts[index])
  })
}

pub fn District.change(self, starts: [Int]) -> Int {
  claim result == student_minutes(self, starts)

  var total = 0
  for index, school in @schools { total += school.change(starts[index]) }
  total
}
