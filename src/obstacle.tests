import ./district { Policy }
import ./input
import ./model
import ./samples { grouped_district, policy, two_schools }

test "names every school that has no start" {
  district = input.parse(two_schools(), Policy { ..policy, earliest_pickup: 8 * 60 + 30 })
  expect check(district, any_time) fails :no_start([0, 1])
}

// Tries every minute for the first of those that have no tier yet.
fn fewest_tiers(allowed: [List<Int>]) -> Int {
  first = allowed.first() else return 0
  counts = first.map(time => allowed.filter(starts => not starts.has(time)))
  1 + (Set.of(counts).map(rest => fewest_tiers(rest)).min() else panic("each has a start"))
}

test "gives the first kind of reason that applies, as trying every minute does" {
  var seen = Map<Text, Int>()
  for seed in 0..1500 {
    var district = grouped_district(seed)
    limit = 1 + seed % 5 / 3
    district.policy.tier_limit = limit
    high_school_start = if seed % 2 == 0 { any_time } else { 490 }
    schools = List<Size>.filled_by(district.schools.size, school => school)
    own = schools.map(school => model.allowed_starts(district, high_school_start, school))
    mates = schools.map(school => model.bell_mates(district, school))
    common = schools.map(school => {
      own[school].filter(time => mates[school].all(other => own[other].has(time)))
    })

    stuck = schools.filter(school => own[school].is_empty())
    leaders = schools.filter(
      school => mates[school][0] == school and district.schools[school].group != :exempt
    )
    divided = leaders.filter(school => common[school].is_empty())
    if not stuck.is_empty() {
      expect check(district, high_school_start) fails Obstacle.no_start(named) and named == stuck
      seen.increment("no start")
    } else if not divided.is_empty() {
      expect check(district, high_school_start) fails Obstacle.no_common_start(named)
        and named == divided
      seen.increment("no common start")
    } else {
      needed = fewest_tiers(leaders.map(school => common[school]))
      check(district, high_school_start) catch reason {
        :too_few_tiers(apart) = reason else panic("every group has a start")
        expect apart.size == needed and needed > limit
        for at, school in apart {
          expect leaders.has(school)
          expect apart[..at].all(other => not common[other].any(time => common[school].has(time)))
        }

        seen.increment("too few tiers")
        continue
      }

      expect needed <= limit
      seen.increment("clear")
    }
  }

  expect seen.size == 4 and seen.all((_, count) => count >= 50)
}
