import ../fixtures { flat, race_over, ride }

test "riders eat what they carry, and then go hungry" {
  var race = race_over([(100, flat)])
  race.give(engine, :lead)
  ride(edit race, 5)
  expect race.racers[engine].rations == 1

  ride(edit race, 95)
  expect race.racers[engine].rations == 0 and race.racers[engine].legs.is_hungry()
  expect not race.racers[captain].legs.is_hungry()
}

test "food takes a mile in the wind, and reaches only teammates in the same group" {
  var race = race_over([(30, flat)])
  for edit racer in race.racers { racer.rations = 0 }
  race.give(climber, :attack)
  race.give(engine, :guard)
  race.give(engine, :fetch)
  for _ in 0..7 { race.ride_furlong() }
  expect race.racers[engine].last_move?.shelter == 0 and race.racers[captain].rations == 0

  race.ride_furlong()
  expect race.racers[..8].map(racer => racer.rations) == [2, 0, 2, 2, 2, 2, 2, 0]
  expect race.racers[engine].order == :guard
}

test "a carrier's fuel comes only from the rations that he eats" {
  var race = race_over([(5, flat)])
  race.give(engine, :fetch)
  for _ in 0..7 { race.ride_furlong() }
  race.starve([engine], fuel: 10)
  before = race.racers[engine].legs.fuel
  race.ride_furlong()

  racer = race.racers[engine]
  move = racer.last_move else panic("he has just moved")
  expect racer.rations == 1
  expect racer.legs.fuel == before - (move.work - 190 * move.pace / 1000) + 250_000
}

test "a starving team all eat when the food arrives, whoever brings it" {
  var race = race_over([(5, flat)])
  race.give(each(captain, engine, sprinter), :fetch)
  for _ in 0..7 { race.ride_furlong() }
  race.starve(own_team, fuel: 10)
  race.ride_furlong()
  expect race.racers[..7].all(racer => racer.rations == 1 and not racer.legs.is_hungry())
}
