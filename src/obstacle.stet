// Finds what keeps a district from having any plan. It goes by every minute, and not by the starts
// that a search would consider.
part proofs/obstacle

import ./bell_times { Window, may_start }
import ./clock { Minutes }
import ./district { District, are_tied, is_in_a_tier, leads }
import ./plan { Plan, any_time, keeps_the_rules }

// Each case has positions of schools, and a group's first school stands for it.
pub type Obstacle =
  | no_start(List<Size>)         // These schools can't start at any time.
  | no_common_start(List<Size>)  // No start suits all the schools of any of these groups.
  | too_few_tiers(List<Size>)    // Each of these needs a tier of its own, and no more are needed.

pub spec fn can_start(district: District, high_school_start: Int, school: Int) -> Bool {
  any start: Int { may_start(district, high_school_start, school, start) }
}

// The school may start then, and so may the rest of its group.
spec fn suits(district: District, high_school_start: Int, school: Int, start: Int) -> Bool {
  every other in 0..district.schools.size {
    not are_tied(district, school, other) or may_start(district, high_school_start, other, start)
  }
}

spec fn has_common_start(district: District, high_school_start: Int, school: Int) -> Bool {
  any start: Int { suits(district, high_school_start, school, start) }
}

spec fn schools_can_start(district: District, high_school_start: Int) -> Bool {
  every school in 0..district.schools.size { can_start(district, high_school_start, school) }
}

spec fn groups_can_start(district: District, high_school_start: Int) -> Bool {
  every school in 0..district.schools.size { has_common_start(district, high_school_start, school) }
}

// Every group, and every other school that isn't exempt, could start at one of these times.
spec fn would_do(district: District, high_school_start: Int, times: [Int]) -> Bool {
  every school in 0..district.schools.size {
    not is_in_a_tier(district, school)
      or any time in times { suits(district, high_school_start, school, time) }
  }
}

spec fn fits_in(district: District, high_school_start: Int, tiers: Int) -> Bool {
  any times: List<Int> {
    times.size <= tiers and would_do(district, high_school_start, times)
  }
}

spec fn has_tiers_enough(district: District, high_school_start: Int) -> Bool {
  limit = district.policy.tier_limit else return true
  fits_in(district, high_school_start, limit)
}

pub spec fn is_clear(district: District, high_school_start: Int) -> Bool {
  schools_can_start(district, high_school_start)
    and groups_can_start(district, high_school_start)
    and has_tiers_enough(district, high_school_start)
}

// It names some schools, which are just those that have no start.
spec fn names_the_stuck(district: District, high_school_start: Int, stuck: [Size]) -> Bool {
  not stuck.is_empty() and every school: Size {
    stuck.has(school)
      == (school < district.schools.size and not can_start(district, high_school_start, school))
  }
}

// It names some groups, which are just those that have no start in common.
spec fn names_the_divided(district: District, high_school_start: Int, divided: [Size]) -> Bool {
  not divided.is_empty() and every school: Size {
    divided.has(school)
      == (leads(district, school) and not has_common_start(district, high_school_start, school))
  }
}

spec fn can_start_together(district: District, high_school_start: Int, a: Int, b: Int) -> Bool {
  any start: Int {
    suits(district, high_school_start, a, start) and suits(district, high_school_start, b, start)
  }
}

// Each is a group or an ungrouped school, and no two have an allowed start in common.
spec fn need_own_tiers(district: District, high_school_start: Int, apart: [Size]) -> Bool {
  every later, school in apart {
    leads(district, school) and is_in_a_tier(district, school) and every earlier in 0..later {
      not can_start_together(district, high_school_start, apart[earlier], school)
    }
  }
}

// What the obstacle says is true, and no earlier kind applies.
pub spec fn is_true(district: District, high_school_start: Int, obstacle: Obstacle) -> Bool {
  match obstacle {
    :no_start(stuck) => names_the_stuck(district, high_school_start, stuck)
    :no_common_start(divided) => schools_can_start(district, high_school_start)
      and names_the_divided(district, high_school_start, divided)
    :too_few_tiers(apart) => schools_can_start(district, high_school_start)
      and groups_can_start(district, high_school_start)
      and need_own_tiers(district, high_school_start, apart)
      and fits_in(district, high_school_start, apart.size)
      and district.policy.tier_limit is some(limit)
      and apart.size > limit
  }
}

pub spec fn has_no_plan(district: District, high_school_start: Int) -> Bool {
  every plan: Plan { not keeps_the_rules(district, high_school_start, plan) }
}

pub spec fn ends_too_early(district: District, high_school_start: Int, index: Size) -> Bool {
  school = district.schools.get(index) else return false
  school.level is :high and school.latest_start < high_school_start
}

// Fails with an Obstacle if there is one.
pub fn check(district: District, high_school_start: Minutes) {
  claim succeeds == is_clear(district, high_school_start)
  claim if fails Obstacle(obstacle) { is_true(district, high_school_start, obstacle) }
  claim if fails { has_no_plan(district, high_school_start) }

  proof obstacles_leave_no_plan(district, high_school_start)
  check_schools(district, high_school_start)
  check_groups(district, high_school_start)
  limit = district.policy.tier_limit else return
  apart = most_that_are_apart(district, high_school_start)
  proof fewer_will_not_do(district, high_school_start, apart, limit)
  if apart.size > limit { fail Obstacle.too_few_tiers(apart) }
}

fn check_schools(district: District, high_school_start: Minutes) {
  claim succeeds == schools_can_start(district, high_school_start)
  claim if fails Obstacle(obstacle) { is_true(district, high_school_start, obstacle) }

  var stuck = List<Size>()
  for school in 0..district.schools.size {
    if not has_a_start(district, school, high_school_start) { stuck.push(school) }
  }

  if not stuck.is_empty() { fail Obstacle.no_start(stuck) }
}

fn has_a_start(district: District, school: Size, high_school_start: Minutes) -> Bool {
  claim result == can_start(district, high_school_start, school)

  window = bell_times.window(district, [school], high_school_start)
  not window.is_empty()
}

fn check_groups(district: District, high_school_start: Minutes) {
  proved require schools_can_start(district, high_school_start)
  claim succeeds == groups_can_start(district, high_school_start)
  claim if fails Obstacle(obstacle) { is_true(district, high_school_start, obstacle) }

  divided = district.leaders()
    .filter(school => group_window(district, school, high_school_start).is_empty())
  proof leaders_speak_for_groups(district, high_school_start)
  if not divided.is_empty() { fail Obstacle.no_common_start(divided) }
}

// Returns as many groups and ungrouped schools as it takes tiers, no two of which can share one.
fn most_that_are_apart(district: District, high_school_start: Minutes) -> List<Size> {
  proved require groups_can_start(district, high_school_start)
  claim need_own_tiers(district, high_school_start, result)
  claim fits_in(district, high_school_start, result.size)

  windows = List.filled_by(district.schools.size, school => {
    group_window(district, school, high_school_start)
  })

  leaders = district.leaders().filter(school => district.schools[school].group is not :exempt)
  apart = open_tiers(windows, leaders.sorted_by(school => windows[school].last))
  proof last_minutes_would_do(district, high_school_start, windows, apart)
  apart
}

// One of these schools' windows ends within this window.
spec fn one_ends_in(windows: [Window], schools: [Size], window: Window) -> Bool {
  any school in schools {
    school < windows.size and window.first <= windows[school].last <= window.last
  }
}

// Goes through the schools in order of their windows' ends. If no tier so far suits one, it opens a
// tier at its last minute. Returns those that did.
fn open_tiers(windows: [Window], schools: [Size]) -> List<Size> {
  proved require every later, school in schools {
    school < windows.size
      and not windows[school].is_empty()
      and every earlier in 0..later { windows[schools[earlier]].last <= windows[school].last }
  }

  claim every school in schools { one_ends_in(windows, result, windows[school]) }
  claim every later, school in result {
    schools.has(school)
      and every earlier in 0..later { windows[result[earlier]].last < windows[school].first }
  }

  var openers = List<Size>()
  for at, school in schools {
    invariant every opener in openers { schools[..at].has(opener) }

    if openers.all(opener => windows[opener].last < windows[school].first) { openers.push(school) }
  }

  openers
}

fn group_window(district: District, school: Size, high_school_start: Minutes) -> Window {
  require school < district.schools.size
  claim every start: Int {
    (result.first <= start <= result.last) == suits(district, high_school_start, school, start)
  }

  claim result.is_empty() == not has_common_start(district, high_school_start, school)

  bell_times.window(district, district.tied_to(school), high_school_start)
}
