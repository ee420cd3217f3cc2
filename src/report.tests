import ./input
import ./samples { policy, two_schools }
import ./study { Question }

test "a cost is said to come from a search unless both letters tried every combination" {
  district = input.parse(two_schools(), policy)
  question = Question { high_school_start: 510, step: 5, offers: 5, drivers: none, effort: 1 }
  var answer = study.run(district, question)
  (is_a_complete, is_b_complete) = (each(false, true), each(false, true))
  answer.any_start.is_complete = is_a_complete
  if edit answer.later is :planned(plans) { plans.is_complete = is_b_complete }

  note = if is_a_complete and is_b_complete {
    ""
  } else {
    "These costs come from a search, and may change with a larger --effort.\n\n"
  }

  expect overview(district, answer).contains("+22.5 min\n\n{note}Routes that set the peak\n")
}
