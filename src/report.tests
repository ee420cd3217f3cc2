import ./district { Policy }
import ./input
import ./model
import ./obstacle
import ./plan { any_time }
import ./samples { awkward_district, grouped_district, policy, two_schools }
import ./study { Question }

test "a cost is said to come from a search unless both letters tried every combination" {
  district = input.parse(two_schools(), policy)
  question = Question { high_school_start: 510, step: 5, offers: 5, drivers: none, effort: 1 }
  var answer = study.run(district, question)
  (is_a_complete, is_b_complete) = (each(false, true), each(false, true))
  answer.any_start.is_complete = is_a_complete
  if edit answer.later is :planned(plans) { plans.is_complete = is_b_complete }

  note = if is_a_complete and is_b_complete {
    ""
  } else {
    "These costs come from a search, and may change with a larger --effort.\n\n"
  }

  expect overview(district, answer, :not_given)
    .contains("+22.5 min\n\n{note}Routes that set the peak\n")
}

// Takes the report at its word, which is every minute if it gives no step.
test "no combination that the report says was tried beats its plans" {
  step = each(1, 2, 7, 15)
  for seed in 0..100 {
    district = grouped_district(seed)
    if district.schools.size > 2 { continue }
    obstacle.check(district, any_time) catch _ { continue }
    question = Question { high_school_start: any_time, step, offers: 99, drivers: none, effort: 1 }
    answer = study.run(district, question)
    text = overview(district, answer, :not_given)
    expect text.contains("\nEvery combination of start times was tried")
    said = if text.contains("was tried, in steps of {step} minutes (--step).\n") { step } else { 1 }
    for (buses, change) in model.best_trades(district, model.every_plan(district, any_time, said)) {
      expect answer.offers().any(offer => offer.plan.buses.size <= buses and offer.change <= change)
    }
  }
}

// The best that the unlisted midday trips could do is to take no time.
test "the assumed midday time never costs a bus without a warning" {
  var costly = 0
  for seed in 0..1500 {
    district = awkward_district(seed)
    hopeful = District { ..district, policy: Policy { ..policy, midday_travel: 0 } }
    possible_starts = district.schools.map(school => {
      [school.start_today, school.earliest_start, school.latest_start].map(start => Int(start))
    })

    is_costly = model.combinations(possible_starts).any(starts => {
      model.fewest_buses(district, starts) > model.fewest_buses(hopeful, starts)
    })

    if not is_costly { continue }
    costly += 1
    expect travel_warnings(district).any(warning => warning.starts_with("A midday trip"))
  }

  expect costly >= 10
}
