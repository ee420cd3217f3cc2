import sim
import tasks
import ./input
import ./model
import ./samples { awkward_district, grouped_district, policy, two_schools }

const question = Question { high_school_start: 495, step: 5, offers: 99, drivers: none, effort: 1 }

fn outcomes(scenario: Scenario) -> List<(Int, Int)> {
  scenario.offers.map(offer => (Int(offer.plan.buses.size), offer.change))
}

test "offers the model's trades" {
  for seed in 0..150 {
    district = awkward_district(seed)
    study = run(district, question)
    expect study.buses_today == model.fewest_buses(district, district.starts_today())
    expect outcomes(study.any_start)
      == model.best_trades(district, model.every_plan(district, any_time, question.step))
  }
}

test "offers the model's trades for later high school mornings, or says why there are none" {
  var outcomes_seen = Set<Text>()
  for seed in 0..300 {
    district = awkward_district(seed)
    match run(district, question).later {
      :planned(scenario) => {
        plans = model.every_plan(district, question.high_school_start, question.step)
        expect outcomes(scenario) == model.best_trades(district, plans)
        outcomes_seen.add("planned")
      }
      :ruled_out(:blocked(reason)) => {
        :no_start(stuck) = reason else panic("there are no groups")
        expect not stuck.is_empty()
        for school in 0..district.schools.size {
          starts = model.allowed_starts(district, question.high_school_start, school)
          expect starts.is_empty() == stuck.has(school)
        }

        outcomes_seen.add("blocked")
      }
      :ruled_out(:no_high_schools) => {
        expect district.schools.all(school => school.level != :high)
        outcomes_seen.add("no high schools")
      }
    }
  }

  expect outcomes_seen.size == 3
}

// With a coarse step and later mornings at an odd minute, each letter has times that the other
// lacks, and so has a use for the other's plans.
test "no plan moves a school or a group that could go back to today's start by itself" {
  step = each(15, 60)
  tier_limit: Int? = each(none, 2, 4)
  for seed in 0..600 {
    var district = grouped_district(seed)
    district.policy.tier_limit = tier_limit
    asked = Question { ..question, high_school_start: 481 + seed % 40, step, offers: 3 }
    for index, edit school in district.schools {
      if index > 0 { school.level = :high }
      if school.level is not :high { continue }
      school.latest_start = max(school.latest_start, asked.high_school_start)
    }

    obstacle.check(district, any_time) catch _ { continue }
    for offer in run(district, asked).offers() {
      not_before = if offer.label.starts_with("B") { asked.high_school_start } else { any_time }
      starts = offer.plan.bells.map(day => day.start)
      expect (seed, offer.label, model.moved_for_nothing(district, not_before, step, starts))
        == (seed, offer.label, [])
    }
  }
}

test "the program stops if the search is wrong about a trade" {
  district = input.parse(two_schools(), policy)
  trade = Trade { starts: [485, 450], buses: 2, change: 5 * 600 + 30 * 200 }
  expect make_offer(district, any_time, "A1", trade).change == 9000

  sim.allow_panics(1)
  wrong = each(
    Trade { ..trade, change: 8999 },
    Trade { ..trade, buses: 3 },
    Trade { ..trade, starts: [485, 449], change: 9200 },
  )

  expect tasks.isolated(
    () => make_offer(district, any_time, "A1", wrong).label
  ) fails tasks.StopReport { .. }
}
