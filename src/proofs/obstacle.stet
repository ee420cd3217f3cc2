// Why an obstacle means what the study says it does.
part of obstacle

// Whatever minutes a plan starts at, they show that nothing was in its way.
proof fn a_plan_shows_it_is_clear(district: District, high_school_start: Minutes, plan: Plan) {
  require keeps_the_rules(district, high_school_start, plan)
  claim is_clear(district, high_school_start)

  prove every school in 0..district.schools.size {
    may_start(district, high_school_start, school, plan.bells[school].start)
  } by {
    // A start that picked children up too early would show in one of the plan's trips.
    bell_times.plans_use_allowed_starts(district, plan, school)
  }
}

proof fn obstacles_leave_no_plan(district: District, high_school_start: Minutes) {
  claim is_clear(district, high_school_start) or has_no_plan(district, high_school_start)

  prove every plan: Plan {
    if keeps_the_rules(district, high_school_start, plan) { is_clear(district, high_school_start) }
  } by {
    a_plan_shows_it_is_clear(district, high_school_start, plan)
  }
}

// The first of these times that suits the school's group.
spec fn time_for(district: District, high_school_start: Int, times: [Int], school: Int) -> Int {
  times.first_where(time => suits(district, high_school_start, school, time)) else 0
}

proof fn one_time_each(district: District, high_school_start: Int, apart: [Size], times: [Int]) {
  require need_own_tiers(district, high_school_start, apart)
  require would_do(district, high_school_start, times)
  claim times.size >= apart.size

  pigeonhole(apart, school => time_for(district, high_school_start, times, school), times)
}

proof fn fewer_will_not_do(district: District, high_school_start: Int, apart: [Size], tiers: Int) {
  require need_own_tiers(district, high_school_start, apart)
  claim if tiers < apart.size { not fits_in(district, high_school_start, tiers) }

  prove every times: List<Int> {
    if would_do(district, high_school_start, times) { times.size >= apart.size }
  } by {
    one_time_each(district, high_school_start, apart, times)
  }
}

// The first school of this one's group.
spec fn leader_of(district: District, school: Int) -> Int {
  range_list(0, district.schools.size).find_where(other => are_tied(district, school, other)) else 0
}

proof fn leader_speaks_for(district: District, high_school_start: Int, school: Int) {
  require 0 <= school < district.schools.size
  claim leads(district, leader_of(district, school))
  claim is_in_a_tier(district, leader_of(district, school)) == is_in_a_tier(district, school)
  claim every start: Int {
    suits(district, high_school_start, leader_of(district, school), start)
      == suits(district, high_school_start, school, start)
  }
}

proof fn leaders_speak_for_groups(district: District, high_school_start: Int) {
  claim groups_can_start(district, high_school_start) or any school: Size {
    leads(district, school) and not has_common_start(district, high_school_start, school)
  }

  prove every school in 0..district.schools.size {
    leads(district, leader_of(district, school))
      and has_common_start(district, high_school_start, leader_of(district, school))
        == has_common_start(district, high_school_start, school)
  }
}

// A tier at the end of each opener's window leaves nobody out.
proof fn last_minutes_would_do(
  district: District,
  high_school_start: Int,
  windows: [Window],
  openers: [Size],
) {
  require windows.size == district.schools.size, every school in openers { school < windows.size }
  require every school, window in windows {
    every start: Int {
      (window.first <= start <= window.last) == suits(district, high_school_start, school, start)
    }
  }

  require every school, window in windows {
    if leads(district, school) and is_in_a_tier(district, school) {
      one_ends_in(windows, openers, window)
    }
  }

  claim fits_in(district, high_school_start, openers.size)

  times = openers.map(school => windows[school].last)
  prove every school in 0..district.schools.size {
    if is_in_a_tier(district, school) {
      any time in times { suits(district, high_school_start, school, time) }
    }
  } by {
    leader_speaks_for(district, high_school_start, school)
  }
}

// If a school can start at all, it can start at the end of its range.
proof fn range_is_to_blame(district: District, high_school_start: Minutes, school: Size) {
  about can_start(district, high_school_start, school)
  claim if can_start(district, any_time, school)
      and not can_start(district, high_school_start, school) {
    ends_too_early(district, high_school_start, school)
  }

  if can_start(district, any_time, school) {
    prove may_start(district, any_time, school, district.schools[school].latest_start)
  }
}
