import random
import ./input
import ./model
import ./samples { awkward_district, policy, two_schools }

test "the afternoon can need more buses than the morning" {
  var fleet = Fleet(input.parse(two_schools(), policy), [[450, 480], [480, 490, 540]])
  fleet.move(1, 490)
  expect fleet.need() == Need { buses: 3, off_peak: 2 }
  fleet.move(1, 540)
  expect fleet.need() == Need { buses: 2, off_peak: 2 }
}

test "agrees with trying every way, as schools move about" {
  for seed in 0..300 {
    district = awkward_district(seed)
    possible_starts: List<List<Int>> = district.schools.map(_ => [420, 440, 445, 480, 510, 540])
    var fleet = Fleet(district, possible_starts), rng = random.new(seed)
    for _ in 0..20 {
      expect fleet.need().buses == model.fewest_buses(district, fleet.starts)
      school = rng.below(possible_starts.size)
      fleet.move(school, possible_starts[school][rng.below(6)])
    }
  }
}
