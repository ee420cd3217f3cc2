import ./plan { any_time }
import ./samples { awkward_district }

test "the tolls that are due are those of the crowded minutes, and starts keep to the choices" {
  for seed in 0..200 {
    district = awkward_district(seed)
    choices = Choices(district, any_time, 10)
    starts = choices.by_school.map(own => own[0])
    var rng = random.new(seed), moves = List<Move>()
    percentile = rng.below(101)
    var load = Load(district, choices, starts, percentile)
    for _ in 0..20 {
      annealing.propose(district, choices, load.starts, edit rng, edit moves)
      load.apply(edit moves)
      if rng.chance(0.8) { load.raise_tolls() } else { load.lower_limit() }
      fresh = Load(district, choices, load.starts, percentile)
      expect load.minutes.map(minute => minute.busy) == fresh.minutes.map(minute => minute.busy)
      expect load.tolls_due
        == load.minutes.sum(minute => minute.toll * max(minute.busy - load.limit, 0))
    }

    for school, start in pack(district, choices, starts, percentile, 50, edit rng) {
      expect choices.by_school[school].has(start)
    }
  }
}
