import ./bell_times
import ./model
import ./samples { awkward_district }

fn choices_for(district: District, step: Int) -> List<List<Int>> {
  List.filled_by(district.schools.size, school => bell_times.choices(district, school, 0, step))
}

fn outcomes(frontier: Frontier) -> List<(Int, Int)> {
  frontier.trades.map(trade => (Int(trade.buses), trade.change))
}

test "trying everything finds the model's trades" {
  for seed in 0..300 {
    district = awkward_district(seed)
    choices = choices_for(district, 15)
    expect outcomes(try_everything(district, choices)) == model.best_trades(district, choices)
  }
}
