const twenty_seconds = 20_000

fn Legs.ride(edit self, watts: Int, minutes: Int) {
  for _ in 0..minutes * 3 {
    expect @can_spend(watts * 20, twenty_seconds)
    @spend(watts * 20, twenty_seconds)
  }
}

test "burst empties above the threshold, and refills below it" {
  var legs = Legs(400, 20_000)
  legs.ride(700, minutes: 1)
  expect legs.burst_percent() == 9
  expect not legs.can_spend(700 * 20, twenty_seconds)

  legs.ride(200, minutes: 5)
  expect legs.burst_percent() == 100
}

test "fatigue lowers the threshold, and most of it is still there tomorrow" {
  var legs = Legs(400, 20_000)
  legs.ride(360, minutes: 60)
  expect legs.fatigue_percent() == 7

  legs.sleep(1000)
  expect (legs.fatigue_percent(), legs.threshold_watts()) == (5, 394)
  expect (legs.burst_percent(), legs.fuel_percent()) == (100, 100)
}

test "a rider who doesn't eat fades, and at last can only crawl" {
  var legs = Legs(400, 20_000)
  legs.ride(290, minutes: 116)
  legs.spend(190 * 20 + 4_000, twenty_seconds)
  expect legs.fuel == 0 and legs.threshold_watts() == 294
  expect legs.can_spend(190 * 20, twenty_seconds)
  expect not legs.can_spend(191 * 20, twenty_seconds)

  legs.eat()
  expect legs.can_spend(380 * 20, twenty_seconds)
}

// For the tests of other modules.
pub fn tire(edit legs: Legs, percent: Percent) { legs.fatigue = exhaustion * percent / 100 }
