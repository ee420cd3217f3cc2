// The bell times that a search may choose among.
import ./bell_times
import ./clock { Minutes }
import ./district { District, Length }
import ./tiers { Tiers }

// A unit is the schools that always move together: a group, or one school that's in none.
// `by_school` has each school's possible starts, in order, which are the same throughout a unit.
// With `tiers`, only some combinations of them are allowed.
pub data Choices { units: List<List<Size>>, by_school: List<List<Int>>, tiers: Tiers? }

// The district has to be clear of obstacles.
pub fn Choices.new(district: District, high_school_start: Minutes, step: Length) -> Choices {
  tiers = district.policy.tier_limit.map(limit => Tiers(district, high_school_start, step, limit))
  var by_school = List.filled_by(district.schools.size, school => {
    bell_times.starts_to_consider(district, district.tied_to(school), high_school_start, step)
  })

  if tiers is some(rules) {
    times = rules.possible_times(district)
    for school in district.tiered_schools() {
      by_school[school] = times.filter(time => rules.suits(school, time))
    }
  }

  // Trying every combination moves the first units most often, so those should take the fewest
  // schools with them. Of the lone schools, those in no tier come first, or a dead end among the
  // tiers would be met again for each of their starts.
  units = district.leaders().map(school => district.tied_to(school)).sorted_by(unit => {
    (unit.size, tiers is not none and district.schools[unit[0]].group is not :exempt)
  })

  Choices { units, by_school, tiers }
}

// Says whether the unit counts toward a limit on tiers.
pub fn Choices.is_tiered(self, district: District, unit: [Size]) -> Bool {
  @tiers is not none and district.schools[unit[0]].group is not :exempt
}

// Says whether these starts go together, given that each unit has one of its own.
pub fn Choices.allow(self, district: District, starts: [Int]) -> Bool {
  if @tiers is some(tiers) { tiers.allow(district, starts) } else { true }
}

pub fn Choices.of(self, unit: [Size]) -> [Int] { @by_school[unit[0]] }
