// The times at which each school could start.
import ./clock { Minutes }
import ./district { District, Length }
import ./plan { Plan, keeps_the_rules }

// The school is within its range, and none of its children is picked up too early.
pub spec fn is_allowed(district: District, school: Size, start: Int) -> Bool {
  school < district.schools.size
    and district.schools[school].earliest_start <= start <= district.schools[school].latest_start
    and every route in district.routes {
      pickup = match route.period {
        :morning => start - district.policy.arrive_early - route.minutes
        :afternoon => start + district.schools[school].day_length
      }

      route.school != school or pickup >= district.policy.earliest_pickup
    }
}

pub spec fn has_a_start(district: District, school: Size, not_before: Int) -> Bool {
  any start: Int { start >= not_before and is_allowed(district, school, start) }
}

// No plan can give a school a start that isn't allowed, so nothing is lost by leaving those out.
pub proof fn plans_use_allowed_starts(district: District, plan: Plan, school: Size) {
  require keeps_the_rules(district, 0, plan), school < district.schools.size
  claim is_allowed(district, school, plan.bells[school].start)
}

// Returns the first start that suits both the school's range and the earliest pickup.
pub fn first_start(district: District, school: Size) -> Int {
  require school < district.schools.size

  var first: Int = district.schools[school].earliest_start
  for route in district.routes {
    if route.school == school {
      first = max(first, district.policy.earliest_pickup - district.pickup_offset(route))
    }
  }

  first
}

// Returns the starts to consider, in order: each multiple of `step` that's allowed, and today's if
// it is. If that leaves none, it's the first minute that's allowed.
pub fn choices(district: District, school: Size, not_before: Minutes, step: Length) -> List<Int> {
  require school < district.schools.size
  claim every start in result { start >= not_before and is_allowed(district, school, start) }

  // A school is left without a start only if there really is none.
  claim result.is_empty() == not has_a_start(district, school, not_before)

  // Today's start is always a choice if it's allowed, and so is every round time.
  claim every start: Int {
    is_wanted = start % step == 0 or start == district.schools[school].start_today
    if is_wanted and start >= not_before and is_allowed(district, school, start) {
      result.has(start)
    }
  }

  first = max(first_start(district, school), not_before)
  last = district.schools[school].latest_start
  var starts = List<Int>()
  for start in first..last + 1 {
    if start % step == 0 or start == district.schools[school].start_today { starts.push(start) }
  }

  if starts.is_empty() and first <= last { starts.push(first) }
  prove if not starts.is_empty() { is_allowed(district, school, starts[0]) }
  starts
}
