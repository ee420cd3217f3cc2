// Why an obstacle means what the study says it does.
part of obstacle

proof fn stuck_means_no_plan(district: District, high_school_start: Minutes, stuck: [Size]) {
  about names_the_stuck(district, high_school_start, stuck)
  claim if names_the_stuck(district, high_school_start, stuck) {
    has_no_plan(district, high_school_start)
  }

  if names_the_stuck(district, high_school_start, stuck) {
    prove every plan: Plan {
      if keeps_the_rules(district, high_school_start, plan) { false }
    } by {
      bell_times.plans_use_allowed_starts(district, plan, stuck[0])
    }
  }
}

// If a school can start at all, it can start at the end of its range.
proof fn range_is_to_blame(district: District, high_school_start: Minutes, school: Size) {
  about can_start(district, high_school_start, school)
  claim if can_start(district, 0, school) and not can_start(district, high_school_start, school) {
    ends_too_early(district, high_school_start, school)
  }

  if can_start(district, 0, school) {
    prove may_start(district, 0, school, district.schools[school].latest_start)
  }
}
