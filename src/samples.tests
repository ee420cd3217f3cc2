// Districts that several modules' tests use.
import random
import ./district { District, Group, Policy, Route, School }
import ./input { Files }

pub const policy = Policy { earliest_pickup: 6 * 60 + 30, arrive_early: 10, midday_travel: 120 }

// Today both schools start at 8:00, so each of the three routes in a period needs its own bus.
pub fn two_schools() -> Files {
  Files {
    schools: """
      school,level,students,start,day_length,earliest_start,latest_start
      North High,high,600,8:00,7:00,7:00,9:00
      Oak,elementary,200,8:00,6:30,7:30,9:00
      """,
    routes: """
      route,school,period,minutes
      N1-am,North High,morning,40
      N2-am,North High,morning,30
      O1-am,Oak,morning,25
      N1-pm,North High,afternoon,40
      N2-pm,North High,afternoon,30
      O1-pm,Oak,afternoon,25
      """,
    travel: """
      from,to,minutes
      North High,O1-am,10
      Oak,N1-am,15
      Oak,N2-am,5
      N1-pm,Oak,15
      N2-pm,Oak,5
      O1-pm,North High,10
      """,
  }
}

// The same, with more columns in schools.csv. Each text has a line's new cells.
pub fn two_schools_with(headings: Str, north_high: Str, oak: Str) -> Files {
  lines = two_schools().schools
  [first, second, third] = lines.lines() else panic("there are two schools")
  Files { ..two_schools(), schools: "{first},{headings}\n{second},{north_high}\n{third},{oak}" }
}

// The district that README.md shows.
pub fn example() -> Files {
  Files { schools: example_schools, routes: example_routes, travel: example_travel }
}

const example_schools: Str = embed "../example/schools.csv"
const example_routes: Str = embed "../example/routes.csv"
const example_travel: Str = embed "../example/travel.csv"

// A district of up to three schools and eight routes, with everything that's awkward: days so short
// that mornings and afternoons overlap, starts that aren't allowed today, schools with no routes,
// and travel times that are missing, zero, or longer than a detour. Its times are multiples of five
// minutes, so that ties are common.
pub fn awkward_district(seed: Int) -> District {
  var rng = random.new(seed)
  has_half_days = rng.chance(0.3)
  schools = List.filled_by(1 + rng.below(3), index => {
    earliest_start = 420 + 15 * rng.below(4)
    School {
      name: "S{index}",
      level: if rng.chance(0.4) { :high } else { :elementary },
      students: 100 + 100 * rng.below(3),
      start_today: 450 + 5 * rng.below(12),
      day_length: if has_half_days { 30 + 30 * rng.below(6) } else { 360 + 15 * rng.below(4) },
      earliest_start,
      latest_start: earliest_start + 30 + 15 * rng.below(5),
    }
  })

  routes = List.filled_by(1 + rng.below(8), index => Route {
    name: "R{index}",
    school: rng.below(schools.size),
    period: if rng.chance(0.5) { :morning } else { :afternoon },
    minutes: 5 + 5 * rng.below(8),
  })

  travel = List.filled_by(routes.size, _ => List<u16?>.filled_by(routes.size, _ => {
    if rng.chance(0.2) { none } else { u16(5 * rng.below(6)) }
  }))

  District { schools, routes, travel, policy }
}

// A district of up to five schools, some in groups and some exempt. Its ranges are short and end at
// any minute, so that schools often share no start, or no round one.
pub fn grouped_district(seed: Int) -> District {
  var rng = random.new(seed)
  groups: List<Group> = [:ungrouped, :ungrouped, :ungrouped, :named("a"), :named("b"), :exempt]
  schools = List.filled_by(1 + rng.below(5), index => {
    earliest_start = 450 + rng.below(40)
    School {
      name: "S{index}",
      level: if rng.chance(0.3) { :high } else { :elementary },
      students: 100 + 10 * rng.below(30),
      start_today: 450 + rng.below(60),
      day_length: 360 + 15 * rng.below(3),
      earliest_start,
      latest_start: earliest_start + rng.below(60),
      group: groups[rng.below(groups.size)],
    }
  })

  routes = List.filled_by(1 + rng.below(7), index => Route {
    name: "R{index}",
    school: rng.below(schools.size),
    period: if rng.chance(0.7) { :morning } else { :afternoon },
    minutes: 5 + rng.below(20),
  })

  travel =
    List.filled_by(routes.size, _ => { List<u16?>.filled_by(routes.size, _ => u16(rng.below(6))) })

  District { schools, routes, travel, policy }
}
