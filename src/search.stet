// Chooses bell times. In all of these, `choices` has each school's possible starts, in order.
import ./district { District }
import ./fleet { Fleet }
import ./frontier { Frontier }

pub fn try_everything(district: District, choices: [List<Int>]) -> Frontier {
  var fleet = Fleet(district, choices), frontier = Frontier()
  var positions = List.filled(choices.size, 0)
  loop {
    need = fleet.need()
    frontier.add(fleet.starts, need.buses, district.change(fleet.starts))

    // Count upward, as an odometer does.
    for school in 0..=choices.size {
      if school == choices.size { return frontier }
      positions[school] = (positions[school] + 1) % choices[school].size
      fleet.move(school, choices[school][positions[school]])
      if positions[school] > 0 { break }
    }
  }
}
