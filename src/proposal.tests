import random
import ./input
import ./model
import ./samples { awkward_district, grouped_district, policy, two_schools, two_schools_with }

fn objections(district: District, starts: List<Int>) -> List<Objection> {
  if price(district, starts) is :refused(found) { found } else { [] }
}

// North High's longest route keeps it from starting before 7:20, though its range begins at 7:00.
test "a start may be at either end of what's allowed, but not a minute beyond" {
  district = input.parse(two_schools(), policy)
  expect price(district, [each(440, 540), each(450, 540)]) is :priced(_)
  (north_high, oak) = (each(0, 439, 541), each(449, 541))
  expect objections(district, [north_high, oak]) == [
    :bad_start(0, north_high, if north_high == 439 { :early_pickup } else { :outside_range }),
    :bad_start(1, oak, :outside_range),
  ]
}

test "every objection is given, with schools first and tiers last" {
  var district = input.parse(two_schools_with("tier_group", "campus", "campus"), policy)
  district.policy.tier_limit = 1
  expect objections(district, [480, 449])
    == [:bad_start(1, 449, :outside_range), :split_group(0), :too_many_tiers(2, 1)]
  expect price(district, [481, 481]) is :priced(_)
}

// Most starts are allowed, and most groups are kept, so that each rule is often the only one
// broken.
fn draw_starts(district: District, seed: Int) -> List<Int> {
  var rng = random.new(seed), starts = List<Int>()
  for index, school in district.schools {
    leader = model.bell_mates(district, index)[0]
    drawn = school.earliest_start - 1 + rng.below(school.latest_start - school.earliest_start + 3)
    starts.push(if leader < index and rng.chance(0.5) { starts[leader] } else { drawn })
  }

  starts
}

test "a proposal gets the model's count of buses, unless the model says that it breaks a rule" {
  var priced = 0, refused = 0
  for seed in 0..1000 {
    var district = if seed % 2 == 0 { awkward_district(seed) } else { grouped_district(seed) }
    if seed % 3 == 0 { district.policy.tier_limit = 2 }
    starts = draw_starts(district, seed)
    match price(district, starts) {
      :priced(offer) => {
        expect model.keeps_the_rules(district, any_time, starts)
        expect offer.plan.bells.map(day => day.start) == starts
        expect offer.plan.buses.size == model.fewest_buses(district, starts)
        priced += 1
      }
      :refused(_) => {
        expect not model.keeps_the_rules(district, any_time, starts)
        refused += 1
      }
      :not_given => panic("it was given")
    }
  }

  expect priced >= 200 and refused >= 200
}
