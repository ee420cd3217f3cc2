// The times that tiers may have, when there's a limit on how many there are.
import ./bell_times { Window }
import ./clock { Minutes }
import ./district { District, Length, TierCount, set_start }

// `windows` is by school, and has the starts that suit its whole group.
pub type Tiers { pub readonly limit: TierCount, step: Length, windows: List<Window> }

pub fn Tiers.new(
  district: District,
  high_school_start: Minutes,
  step: Length,
  limit: TierCount,
) -> Tiers {
  windows = List.filled_by(district.schools.size, school => {
    bell_times.window(district, district.tied_to(school), high_school_start)
  })

  Tiers { limit, step, windows }
}

pub fn Tiers.suits(self, school: Size, time: Int) -> Bool {
  @windows[school].first <= time <= @windows[school].last
}

// Returns every time that some tier might have, in order. Whether one can have a time that isn't
// round depends on which schools are in it.
pub fn Tiers.possible_times(self, district: District) -> List<Int> {
  schools = district.tiered_schools()
  List.filled_by(clock.minutes_per_day, time => time).filter(time => {
    suited = schools.filter(school => @suits(school, time))
    is_today = suited.any(school => district.schools[school].start_today == time)
    is_first_of_a_gap = suited.any(school => @windows[school].first == time)
      and suited.any(school => @windows[school].last < time.round_up(@step))
    not suited.is_empty() and (time % @step == 0 or is_today or is_first_of_a_gap)
  })
}

// Returns the times that a tier of just these schools may have.
pub fn Tiers.times_for(self, district: District, schools: [Size]) -> List<Int> {
  var shared = @windows[schools[0]]
  for school in schools {
    shared.first = max(shared.first, @windows[school].first)
    shared.last = min(shared.last, @windows[school].last)
  }

  shared.starts(@step, schools.map(school => Int(district.schools[school].start_today)))
}

// Says whether the tier at this time may have it.
fn Tiers.may_keep(self, district: District, starts: [Int], time: Int) -> Bool {
  schools = district.tier_at(starts, time)
  if time % @step == 0 { return schools.all(school => @suits(school, time)) }
  @times_for(district, schools).has(time)
}

pub fn Tiers.allow(self, district: District, starts: [Int]) -> Bool {
  times = district.tier_times(starts)
  times.size <= @limit and times.all(time => @may_keep(district, starts, time))
}

// Returns the times of the tiers that may not have them.
pub fn Tiers.stray_times(self, district: District, starts: [Int]) -> List<Int> {
  district.tier_times(starts).filter(time => not @may_keep(district, starts, time))
}

// Moves each tier to the nearest time that it may have. Returns false if there are too many tiers,
// or no time suits all of one's schools.
pub fn Tiers.align(self, district: District, edit starts: [Int]) -> Bool {
  times = district.tier_times(starts)
  if times.size > @limit { return false }
  for time in times {
    if @may_keep(district, starts, time) { continue }
    schools = district.tier_at(starts, time)
    nearest = @times_for(district, schools).min_by(other => (other - time).abs()) else return false

    // If another tier has that time, the two together may have it too.
    set_start(edit starts, schools, nearest)
  }

  true
}
