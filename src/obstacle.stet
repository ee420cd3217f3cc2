// Finds what keeps a district from having any plan. It goes by every minute, and not by the starts
// that a search would consider.
part proofs/obstacle

import ./bell_times { Window, may_start }
import ./clock { Minutes }
import ./district { District, are_tied }
import ./plan { Plan, keeps_the_rules }

// Each case has positions of schools, and a group's first school stands for it.
pub type Obstacle =
  | no_start(List<Size>)         // These schools can't start at any time.
  | no_common_start(List<Size>)  // No start suits all the schools of any of these groups.

pub spec fn can_start(district: District, high_school_start: Int, school: Int) -> Bool {
  any start: Int { may_start(district, high_school_start, school, start) }
}

// The school may start then, and so may the rest of its group.
spec fn suits(district: District, high_school_start: Int, school: Int, start: Int) -> Bool {
  every other in 0..district.schools.size {
    not are_tied(district, school, other) or may_start(district, high_school_start, other, start)
  }
}

spec fn has_common_start(district: District, high_school_start: Int, school: Int) -> Bool {
  any start: Int { suits(district, high_school_start, school, start) }
}

// It's the first school of its group, or is in none.
spec fn leads(district: District, school: Int) -> Bool {
  0 <= school < district.schools.size
    and every earlier in 0..school { not are_tied(district, school, earlier) }
}

spec fn schools_can_start(district: District, high_school_start: Int) -> Bool {
  every school in 0..district.schools.size { can_start(district, high_school_start, school) }
}

spec fn groups_can_start(district: District, high_school_start: Int) -> Bool {
  every school in 0..district.schools.size { has_common_start(district, high_school_start, school) }
}

pub spec fn is_clear(district: District, high_school_start: Int) -> Bool {
  schools_can_start(district, high_school_start) and groups_can_start(district, high_school_start)
}

// It names some schools, which are just those that have no start.
spec fn names_the_stuck(district: District, high_school_start: Int, stuck: [Size]) -> Bool {
  not stuck.is_empty() and every school: Size {
    stuck.has(school)
      == (school < district.schools.size and not can_start(district, high_school_start, school))
  }
}

// It names some groups, which are just those that have no start in common.
spec fn names_the_divided(district: District, high_school_start: Int, divided: [Size]) -> Bool {
  not divided.is_empty() and every school: Size {
    divided.has(school)
      == (leads(district, school) and not has_common_start(district, high_school_start, school))
  }
}

// What the obstacle says is true, and no earlier kind applies.
pub spec fn is_true(district: District, high_school_start: Int, obstacle: Obstacle) -> Bool {
  match obstacle {
    :no_start(stuck) => names_the_stuck(district, high_school_start, stuck)
    :no_common_start(divided) => schools_can_start(district, high_school_start)
      and names_the_divided(district, high_school_start, divided)
  }
}

pub spec fn has_no_plan(district: District, high_school_start: Int) -> Bool {
  every plan: Plan { not keeps_the_rules(district, high_school_start, plan) }
}

pub spec fn ends_too_early(district: District, high_school_start: Int, index: Size) -> Bool {
  school = district.schools.get(index) else return false
  school.level is :high and school.latest_start < high_school_start
}

// Fails with an Obstacle if there is one.
pub fn check(district: District, high_school_start: Minutes) {
  claim succeeds == is_clear(district, high_school_start)
  claim if fails Obstacle(obstacle) { is_true(district, high_school_start, obstacle) }
  claim if fails { has_no_plan(district, high_school_start) }

  check_schools(district, high_school_start)
  check_groups(district, high_school_start)
}

fn check_schools(district: District, high_school_start: Minutes) {
  claim succeeds == schools_can_start(district, high_school_start)
  claim if fails Obstacle(obstacle) { is_true(district, high_school_start, obstacle) }

  var stuck = List<Size>()
  for school in 0..district.schools.size {
    if bell_times.window(district, [school], high_school_start).is_empty() { stuck.push(school) }
  }

  if not stuck.is_empty() { fail Obstacle.no_start(stuck) }
}

fn check_groups(district: District, high_school_start: Minutes) {
  proved require schools_can_start(district, high_school_start)
  claim succeeds == groups_can_start(district, high_school_start)
  claim if fails Obstacle(obstacle) { is_true(district, high_school_start, obstacle) }

  var divided = List<Size>()
  for school in district.leaders() {
    if group_window(district, school, high_school_start).is_empty() { divided.push(school) }
  }

  if not divided.is_empty() { fail Obstacle.no_common_start(divided) }
}

fn group_window(district: District, school: Size, high_school_start: Minutes) -> Window {
  require school < district.schools.size
  claim every start: Int {
    (result.first <= start <= result.last) == suits(district, high_school_start, school, start)
  }

  bell_times.window(district, district.tied_to(school), high_school_start)
}
