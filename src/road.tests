fn watts_at(mph: Int, road: Road, shelter: Shelter = 0) -> Int {
  pace = 450_000 / mph
  road.work(70, pace, shelter) * 1000 / pace
}

test "the numbers are those of real cycling" {
  expect watts_at(25, Road {}) == 299
  expect watts_at(25, Road {}, shelter: 35) == 206
  expect watts_at(12, Road { grade: 80 }) == 374
  expect watts_at(30, Road { grade: -70 }) == 0
}

test "shelter is worth little on a climb" {
  expect watts_at(12, Road { grade: 80 }, shelter: 35) == 363
}

test "going faster never costs less" (road: Road, weight: Kilograms, a: Pace, b: Pace, s: Shelter) {
  expect road.work(weight, min(a, b), s) >= road.work(weight, max(a, b), s)
}

test "shelter never costs more" (
  road: Road,
  weight: Kilograms,
  pace: Pace,
  a: Shelter,
  b: Shelter,
) {
  expect road.work(weight, pace, max(a, b)) <= road.work(weight, pace, min(a, b))
}
