import ./choices { Choices }
import ./frontier { Frontier }
import ./input
import ./plan { any_time }
import ./samples { policy, two_schools }

// On the hour, the search for B plans can't find 8:30 and 7:55 for itself.
test "an A plan whose high schools start late enough counts as a B plan" {
  district = input.parse(two_schools(), policy)
  aims = Aims { offers: 5, drivers: 3, effort: 1 }
  var later = search.find_trades(district, Choices(district, 510, 60), aims)
  var any_start = Found {
    choices: Choices(district, any_time, 60),
    frontier: Frontier(),
    is_complete: false,
  }

  any_start.frontier.add([480, 480], 3, 0)
  late_enough = Trade { starts: [510, 475], buses: 2, change: 30 * 600 + 5 * 200 }
  any_start.frontier.add_all([late_enough])

  share_and_undo(district, 510, aims, edit any_start, edit later)
  expect later.frontier.trades == [late_enough]
}
