import ./input
import ./samples { policy, two_schools }

fn town() -> District { input.parse(two_schools(), policy) }

test "the earliest pickup can hold a school back more than its range does" {
  expect first_start(town(), 0) == 7 * 60 + 20
  expect first_start(town(), 1) == 7 * 60 + 30
}

test "starts are round times" {
  expect starts_to_consider(town(), [0], any_time, 30) == [450, 480, 510, 540]
  expect starts_to_consider(town(), [0], 510, 30) == [510, 540]
}

test "today's start is a choice even if it isn't round" {
  var district = town()
  district.schools[0].start_today = 487
  expect starts_to_consider(district, [0], any_time, 60) == [480, 487, 540]
}

test "a range with no round time in it still has a start" {
  var district = town()
  district.schools[0].latest_start = 445
  expect starts_to_consider(district, [0], any_time, 30) == [440]
  expect starts_to_consider(district, [0], 446, 30).is_empty()
}

test "schools that share a bell may have any of today's starts that suits them all" {
  var district = town()
  district.schools[0].start_today = 447
  district.schools[1].start_today = 487
  expect starts_to_consider(district, [0, 1], any_time, 60) == [480, 487, 540]
  expect starts_to_consider(district, [0, 1], 510, 60) == [540]

  district.schools[0].latest_start = 470
  expect starts_to_consider(district, [0, 1], any_time, 60) == [450]
}
