import ./model
import ./plan
import ./samples { awkward_district }

test "every way to use the fewest buses passes the check, and no other does" {
  for seed in 0..300 {
    district = awkward_district(seed)
    starts = district.starts_today()
    bells = plan.bells_at(district, starts)
    fewest = model.fewest_buses(district, starts)
    for chains in model.every_chaining(district, starts) {
      buses = plan.schedule(district, bells, chains)
      expect shows_fewest(district, bells, buses) == (chains.size == fewest)
    }
  }
}
