// Works out the table of travel times from the rows of travel.csv, and what the file lacks.
import ./clock { Minutes }
import ./district { District, Period, Route, School }

// What a name stands for. Schools and routes share one set of names.
pub type Named = school(u32) | route(u32)

pub data Row { from: Named, to: Named, minutes: u16 }

// A school's name stands for all its routes in the period.
spec fn stands_for(routes: [Route], named: Named, period: Period, index: Int) -> Bool {
  route = routes.get(index) else return false
  match named {
    :route(position) => position == index
    :school(school) => route.school == school and route.period == period
  }
}

// A trip goes from where one route ends to where another begins, and it's a morning route that ends
// at its school.
pub spec fn covers(routes: [Route], row: Row, from: Int, to: Int) -> Bool {
  stands_for(routes, row.from, :morning, from) and stands_for(routes, row.to, :afternoon, to)
}

spec fn is_longest(routes: [Route], rows: [Row], from: Int, to: Int, time: u16?) -> Bool {
  longest = time else return every row in rows { not covers(routes, row, from, to) }
  (every row in rows { not covers(routes, row, from, to) or row.minutes <= longest })
    and any row in rows { covers(routes, row, from, to) and row.minutes == longest }
}

// Each pair of routes has the longest time of the rows that cover it, or none if no row does.
pub spec fn holds_longest_times(routes: [Route], rows: [Row], table: [List<u16?>]) -> Bool {
  is_square(routes.size, table) and every from in 0..routes.size {
    every to in 0..routes.size { is_longest(routes, rows, from, to, table[from][to]) }
  }
}

spec fn is_square(size: Int, table: [List<u16?>]) -> Bool {
  table.size == size and every times in table { times.size == size }
}

// The harm, without regard to how the table is kept. No row of the file says that a trip takes
// longer than a bus is given for it.
pub proof fn no_row_is_outrun(district: District, rows: [Row], from: Size, to: Size) {
  require holds_longest_times(district.routes, rows, district.travel)
  require from < district.routes.size, to < district.routes.size
  claim every row in rows {
    if covers(district.routes, row, from, to) {
      district.travel_minutes(from, to) is some(minutes) and minutes >= row.minutes
    }
  }
}

pub fn table_of(schools: Size, routes: [Route], rows: [Row]) -> List<List<u16?>> {
  claim holds_longest_times(routes, rows, result)

  ending_at = routes_by_school(schools, routes, :morning)
  beginning_at = routes_by_school(schools, routes, :afternoon)
  var table = List.filled(routes.size, List<u16?>.filled(routes.size, none))
  for at, row in rows {
    invariant holds_longest_times(routes, rows[..at], table)

    origins = routes_named(row.from, ending_at)
    destinations = routes_named(row.to, beginning_at)
    lengthen_all(edit table, origins, destinations, row.minutes)
  }

  table
}

// The times to `destinations` are now at least `minutes`, and nothing else has changed.
spec fn is_lengthened(before: [u16?], after: [u16?], destinations: [Size], minutes: u16) -> Bool {
  after.size == before.size and every to, time in before {
    after[to] == if destinations.has(to) { some(max(time else minutes, minutes)) } else { time }
  }
}

fn lengthen_all(edit table: [List<u16?>], origins: [Size], destinations: [Size], minutes: u16) {
  claim every from, times in old table {
    is_lengthened(times, table[from], if origins.has(from) { destinations } else { [] }, minutes)
  }

  for origin in origins { lengthen(edit table[origin], destinations, minutes) }
}

// If rows disagree, the longest time is the one that can't make a bus late.
fn lengthen(edit times: [u16?], destinations: [Size], minutes: u16) {
  claim is_lengthened(old times, times, destinations, minutes)

  for to in destinations { times[to] = max(times[to] else minutes, minutes) }
}

fn routes_by_school(schools: Size, routes: [Route], period: Period) -> List<List<Size>> {
  claim result.size == schools
  claim every school, listed in result {
    every index in 0..routes.size {
      listed.has(index) == (routes[index].school == school and routes[index].period == period)
    }
  }

  var by_school = List.filled(schools, List<Size>())
  for index, route in routes {
    invariant by_school.size == schools and every school, listed in by_school {
      every other in 0..routes.size {
        listed.has(other)
          == (other < index and routes[other].school == school and routes[other].period == period)
      }
    }

    if route.period == period { by_school[route.school].push(index) }
  }

  by_school
}

fn routes_named(named: Named, by_school: [List<Size>]) -> List<Size> {
  match named {
    :route(route) => [route]
    :school(school) => by_school[school]
  }
}

// Buses are counted at today's start, and at those in the school's range.
spec fn is_counted_at(school: School, start: Int) -> Bool {
  start == school.start_today or school.earliest_start <= start <= school.latest_start
}

// At these starts of their schools, one route is over by the time that the other begins.
spec fn comes_before(district: District, from: Size, start: Int, to: Size, other: Int) -> Bool {
  first = district.routes.get(from) else return false
  second = district.routes.get(to) else return false
  is_counted_at(district.schools[first.school], start)
    and is_counted_at(district.schools[second.school], other)
    and (first.school != second.school or start == other)
    and start + district.pickup_offset(first) + first.minutes
      <= other + district.pickup_offset(second)
}

// Says whether a trip has no travel time, and should have one.
pub fn is_missing(district: District, from: Size, to: Size) -> Bool {
  require from < district.routes.size, to < district.routes.size
  claim if result { district.travel_minutes(from, to) is none }

  // The harm. A trip that's passed over couldn't save a bus, however short it was.
  claim if not result and district.travel_minutes(from, to) is none {
    every start: Int {
      every other: Int { not comes_before(district, from, start, to, other) }
    }
  }

  if district.travel_minutes(from, to) is not none { return false }
  first = district.routes[from]
  second = district.routes[to]
  if first.school == second.school { return false }
  if first.period == second.period { return true }

  // An afternoon route leads to a morning one only if one school's day can end before another's
  // begins, as with half days.
  leaving = district.schools[first.school]
  arriving = district.schools[second.school]
  min(leaving.start_today, leaving.earliest_start) + district.pickup_offset(first) + first.minutes
    <= max(arriving.start_today, arriving.latest_start) + district.pickup_offset(second)
}

// At these starts one route is over in time for the other, but with less than `minutes` to spare.
spec fn is_tight(
  district: District,
  from: Size,
  start: Int,
  to: Size,
  other: Int,
  minutes: Int,
) -> Bool {
  first = district.routes.get(from) else return false
  second = district.routes.get(to) else return false
  comes_before(district, from, start, to, other)
    and other + district.pickup_offset(second)
      < start + district.pickup_offset(first) + first.minutes + minutes
}

// If the trip's time is assumed, a bus can make it whenever it could with no drive at all.
pub spec fn assumption_is_harmless(district: District, from: Size, to: Size) -> Bool {
  from >= district.routes.size
    or to >= district.routes.size
    or district.travel[from][to] is not none
    or if district.travel_minutes(from, to) is some(assumed) {
      every start: Int {
        every other: Int { not is_tight(district, from, start, to, other, assumed) }
      }
    }
}

// Some of the starts that buses are counted at, from `first` to `last`.
data StartRange { first: Minutes, last: Minutes }

fn today(school: School) -> StartRange {
  StartRange { first: school.start_today, last: school.start_today }
}

fn range(school: School) -> StartRange {
  StartRange { first: school.earliest_start, last: school.latest_start }
}

// Says whether the time that's assumed for a midday trip could be all that keeps a bus from it.
pub fn assumption_matters(district: District, from: Size, to: Size) -> Bool {
  require from < district.routes.size, to < district.routes.size
  claim result == not assumption_is_harmless(district, from, to)

  first = district.routes[from]
  second = district.routes[to]
  is_midday = first.period is :morning and second.period is :afternoon
  if not is_midday or district.travel[from][to] is not none { return false }

  // These are the staggers between the two schools that leave the trip too little time.
  least = district.pickup_offset(first) + first.minutes - district.pickup_offset(second)
  most = least + district.policy.midday_travel - 1
  leaving = district.schools[first.school]
  arriving = district.schools[second.school]
  if first.school == second.school {
    // Any start gives the same gap, so today's stands for them all.
    spec start = leaving.start_today
    prove (least <= 0 <= most)
      == is_tight(district, from, start, to, start, district.policy.midday_travel)
    return least <= 0 <= most
  }

  // Today's start may be outside the range, and the minutes between them don't count.
  for starts in [today(leaving), range(leaving)] {
    for others in [today(arriving), range(arriving)] {
      // If any two starts have such a stagger, these do.
      start = max(starts.first, others.first - most)
      other = max(others.first, start + least)
      if start <= starts.last and other <= others.last and other - start <= most {
        prove is_tight(district, from, start, to, other, district.policy.midday_travel)
        return true
      }
    }
  }

  false
}
