// The times at which each school could start.
import ./clock { Minutes }
import ./district { District, Length }

// The school is within its range, and none of its children is picked up too early.
spec fn is_allowed(district: District, school: Size, start: Int) -> Bool {
  school < district.schools.size
    and district.schools[school].earliest_start <= start <= district.schools[school].latest_start
    and every route in district.routes {
      pickup = match route.period {
        :morning => start - district.policy.arrive_early - route.minutes
        :afternoon => start + district.schools[school].day_length
      }

      route.school != school or pickup >= district.policy.earliest_pickup
    }
}

// Returns the first start that suits both the school's range and the earliest pickup.
pub fn first_start(district: District, school: Size) -> Int {
  require school < district.schools.size

  var first: Int = district.schools[school].earliest_start
  for route in district.routes {
    if route.school == school {
      first = max(first, district.policy.earliest_pickup - district.pickup_offset(route))
    }
  }

  first
}

// Returns the starts to consider, in order: each multiple of `step` that's allowed, and today's if
// it is. If that leaves none, it's the first minute that's allowed.
pub fn choices(district: District, school: Size, not_before: Minutes, step: Length) -> List<Int> {
  require school < district.schools.size
  claim every start in result { start >= not_before and is_allowed(district, school, start) }

  // A school is left without a start only if there really is none.
  claim if result.is_empty() {
    every start: Int {
      start < not_before or not is_allowed(district, school, start)
    }
  }

  first = max(first_start(district, school), not_before)
  last = district.schools[school].latest_start
  var starts = List<Int>()
  for start in first..last + 1 {
    if start % step == 0 or start == district.schools[school].start_today { starts.push(start) }
  }

  if starts.is_empty() and first <= last { starts.push(first) }
  starts
}
