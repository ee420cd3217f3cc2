// What the education office knows about a district.
import ./clock { Minutes }

pub type Level = elementary | middle | high | other

// A morning route ends at its school, and an afternoon route begins there.
pub type Period = morning | afternoon

pub type Students = Int where 1 <= it <= u32.max_value()
pub type Length = Minutes where it > 0

pub data School {
  name: Text,
  level: Level,
  students: Students,
  start_today: Minutes,
  day_length: Length,
  earliest_start: Minutes,
  latest_start: Minutes,
}

// `school` is a position in the district's list of schools.
pub data Route { name: Text, school: Size, period: Period, minutes: Length }

pub data District { schools: List<School>, routes: List<Route> }
  where every route in routes { route.school < schools.size }
