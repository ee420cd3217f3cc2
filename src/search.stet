// Chooses bell times, by trying every combination if there are few enough, and otherwise by
// annealing.
import ./aims { Aims }
import ./choices { Choices }
import ./combinations
import ./district { District }
import ./frontier { Frontier }
import ./rounds { Budget }
import ./workload { Limits }

// If `is_complete`, every combination of the choices was tried. Other minutes may still do better.
pub data Found { choices: Choices, frontier: Frontier, is_complete: Bool }

pub fn find_trades(district: District, choices: Choices, aims: Aims) -> Found {
  claim not result.frontier.trades.is_empty()

  if workload.can_try_all(district, choices, Limits(aims.effort)) {
    return Found { choices, frontier: combinations.try_all(district, choices), is_complete: true }
  }

  budget = Budget(district, choices, aims.effort)
  Found { choices, frontier: rounds.anneal(district, choices, aims, budget), is_complete: false }
}
