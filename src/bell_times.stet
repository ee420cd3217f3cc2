// The times at which each school could start.
import ./clock { Minutes }
import ./district { District, Length }
import ./plan { Plan, any_time, keeps_the_rules }

// The school is within its range, and none of its children is picked up too early.
pub spec fn is_allowed(district: District, school: Size, start: Int) -> Bool {
  school < district.schools.size
    and district.schools[school].earliest_start <= start <= district.schools[school].latest_start
    and every route in district.routes {
      pickup = match route.period {
        :morning => start - district.policy.arrive_early - route.minutes
        :afternoon => start + district.schools[school].day_length
      }

      route.school != school or pickup >= district.policy.earliest_pickup
    }
}

// The same, in a plan that holds high schools to `high_school_start`.
pub spec fn may_start(district: District, high_school_start: Int, school: Int, start: Int) -> Bool {
  0 <= school < district.schools.size
    and is_allowed(district, school, start)
    and (district.schools[school].level is not :high or start >= high_school_start)
}

spec fn all_may_start(
  district: District,
  high_school_start: Int,
  schools: [Size],
  start: Int,
) -> Bool {
  every school in schools { may_start(district, high_school_start, school, start) }
}

// No plan can give a school a start that isn't allowed, so nothing is lost by leaving those out.
pub proof fn plans_use_allowed_starts(district: District, plan: Plan, school: Size) {
  require keeps_the_rules(district, any_time, plan), school < district.schools.size
  claim is_allowed(district, school, plan.bells[school].start)
}

// Returns the first start that suits both the school's range and the earliest pickup.
pub fn first_start(district: District, school: Size) -> Int {
  require school < district.schools.size

  var first: Int = district.schools[school].earliest_start
  for route in district.routes {
    if route.school == school {
      first = max(first, district.policy.earliest_pickup - district.pickup_offset(route))
    }
  }

  first
}

pub type StartFault = outside_range | early_pickup

// The start isn't allowed. The range is blamed if the start is outside it, and otherwise the
// pickup.
pub spec fn is_to_blame(district: District, index: Size, start: Int, fault: StartFault) -> Bool {
  school = district.schools.get(index) else return false
  not is_allowed(district, index, start)
    and (fault is :early_pickup) == (school.earliest_start <= start <= school.latest_start)
}

// Returns why a school may not have this start, or none if it may.
pub fn start_fault(district: District, index: Size, start: Int) -> StartFault? {
  require index < district.schools.size
  claim (result is none) == is_allowed(district, index, start)
  claim if result is some(fault) { is_to_blame(district, index, start, fault) }

  school = district.schools[index]
  if not school.earliest_start <= start <= school.latest_start { return :outside_range }
  if start < first_start(district, index) { :early_pickup } else { none }
}

// Every minute from `first` to `last`.
pub data Window { first: Int, last: Int }

pub fn Window.is_empty(self) -> Bool { @first > @last }

// Returns the starts that are allowed for all these schools.
pub fn window(district: District, schools: [Size], high_school_start: Minutes) -> Window {
  require not schools.is_empty()
  claim every start: Int {
    (result.first <= start <= result.last)
      == all_may_start(district, high_school_start, schools, start)
  }

  var first = 0, last = clock.minutes_per_day
  for index in schools {
    school = district.schools[index]
    first = max(first, first_start(district, index))
    if school.level is :high { first = max(first, high_school_start) }
    last = min(last, school.latest_start)
  }

  Window { first, last }
}

// Returns the starts to consider, in order: each multiple of `step`, and each of today's starts. If
// the window has none of those, it's the first minute.
pub fn Window.starts(self, step: Length, starts_today: [Int]) -> List<Int> {
  var starts = List<Int>()
  for start in @first..@last + 1 {
    if start % step == 0 or starts_today.has(start) { starts.push(start) }
  }

  if starts.is_empty() and not @is_empty() { starts.push(@first) }
  starts
}

// The same, for schools that share a first bell.
pub fn starts_to_consider(
  district: District,
  schools: [Size],
  high_school_start: Minutes,
  step: Length,
) -> List<Int> {
  require not schools.is_empty()
  claim every start in result { all_may_start(district, high_school_start, schools, start) }

  // They're left without a start only if there really is none.
  claim result.is_empty()
    == not any start: Int { all_may_start(district, high_school_start, schools, start) }

  // Today's starts are always there if they're allowed, and so is every round time.
  claim every start: Int {
    is_wanted = start % step == 0
      or any school in schools { district.schools[school].start_today == start }
    if is_wanted and all_may_start(district, high_school_start, schools, start) {
      result.has(start)
    }
  }

  starts_today: List<Int> = schools.map(school => Int(district.schools[school].start_today))
  window(district, schools, high_school_start).starts(step, starts_today)
}
