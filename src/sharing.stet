// The searches for A and B plans share what they find. Otherwise one's luck could show up as a cost
// of later mornings, or even as a saving.
import ./aims { Aims }
import ./clock { Minutes }
import ./district { District }
import ./frontier { Trade, covers }
import ./needless_moves
import ./search { Found }

// Gives each search the other's trades that it may have, and undoes the needless moves in both.
// Those two take turns, since undoing a move makes a new trade, which may be worth sharing too.
pub fn share_and_undo(
  district: District,
  high_school_start: Minutes,
  aims: Aims,
  edit any_start: Found,
  edit later: Found,
) {
  claim covers(any_start.frontier.trades, later.frontier.trades)
  claim if not (old any_start).frontier.trades.is_empty() {
    not any_start.frontier.trades.is_empty()
  }

  claim if not (old later).frontier.trades.is_empty() { not later.frontier.trades.is_empty() }

  loop {
    late_enough =
      any_start.frontier.trades.filter(trade => is_late_enough(district, high_school_start, trade))
    later.frontier.add_all(late_enough)
    needless_moves.undo(district, later.choices, aims, edit later.frontier)

    any_start.frontier.add_all(later.frontier.trades)
    shared = copy any_start.frontier.trades
    needless_moves.undo(district, any_start.choices, aims, edit any_start.frontier)
    if any_start.frontier.trades == shared { return }
  }
}

fn is_late_enough(district: District, high_school_start: Minutes, trade: Trade) -> Bool {
  for index, school in district.schools {
    if school.level is :high and trade.starts[index] < high_school_start { return false }
  }

  true
}
