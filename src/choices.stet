// The bell times that a search may choose among.
import ./bell_times
import ./clock { Minutes }
import ./district { District, Length }

// A unit is the schools that always move together: a group, or one school that's in none.
// `by_school` has each school's possible starts, in order, which are the same throughout a unit.
pub data Choices { units: List<List<Size>>, by_school: List<List<Int>> }

// The district has to be clear of obstacles.
pub fn Choices.new(district: District, high_school_start: Minutes, step: Length) -> Choices {
  Choices {
    units: district.leaders().map(school => district.tied_to(school)),
    by_school: List.filled_by(district.schools.size, school => {
      bell_times.choices(district, district.tied_to(school), high_school_start, step)
    }),
  }
}

pub fn Choices.of(self, unit: [Size]) -> [Int] { @by_school[unit[0]] }

// Returns the starts that ask the least of families.
pub fn Choices.gentlest(self, district: District) -> List<Int> {
  var starts = List.filled(@by_school.size, 0)
  for unit in @units {
    best = @of(unit).min_by(start => district.change_at(unit, start))
      else panic("every unit has a start")
    for school in unit { starts[school] = best }
  }

  starts
}
