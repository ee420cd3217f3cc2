// Why a true objection leaves no plan with the proposed starts.
part of proposal

proof fn rules_out_every_plan(district: District, starts: [Int], objection: Objection) {
  require is_true(district, starts, objection)
  claim no_plan_has(district, starts)

  prove every plan: Plan {
    if first_bells(plan.bells) == starts and keeps_the_rules(district, any_time, plan) {
      not is_true(district, starts, objection)
    }
  } by {
    no_objection_to_a_plan(district, plan, objection)
  }
}

proof fn no_objection_to_a_plan(district: District, plan: Plan, objection: Objection) {
  require keeps_the_rules(district, any_time, plan)
  claim not is_true(district, first_bells(plan.bells), objection)

  if objection is :bad_start(school, _, _) and school < district.schools.size {
    // A start that picked children up too early would show in one of the plan's trips.
    bell_times.plans_use_allowed_starts(district, plan, school)
  }

  // Any list of times that covers the plan's starts has each tier's time in it.
  prove every times: List<Int> {
    every among: List<Int> {
      if are_the_tiers(district, first_bells(plan.bells), times)
          and starts_among(district, plan.bells, among) {
        times.size <= among.size
      }
    }
  } by {
    pigeonhole(times, time => time, among)
  }
}
