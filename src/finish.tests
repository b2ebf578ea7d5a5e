import ./fixtures { flat, race_over, ride, riders, steep }

test "a bunch shares one time, and a sprinter wins it" (seed: Int) {
  var race = race_over([(2, flat)]), rng = random.new(seed)
  ride(edit race, 2)
  result = judge(race, edit rng)
  expect Set.of(result.seconds).size == 1
  expect riders()[result.placed[0]].role is :sprinter | :all_rounder
}

test "a stage time is the time that it took to ride, in whole seconds" {
  var race = race_over([(3, steep)]), rng = random.new(1), ridden_ms = 0
  race.give(0, :attack)
  while not race.is_over() {
    race.ride_furlong()
    ridden_ms += race.racers[0].last_move?.pace else panic("he has just moved")
  }

  result = judge(race, edit rng)
  expect result.placed[0] == 0 and result.seconds[0] == ridden_ms / 1000
}

test "everyone is placed once, and never ahead of a rider with a better time" {
  var race = race_over([(6, steep)]), rng = random.new(1)
  race.give(1, :push)
  ride(edit race, 6)
  result = judge(race, edit rng)
  expect result.placed.sorted() == roster.everyone()
  expect result.placed.map(id => result.seconds[id]).is_sorted()
  expect result.seconds[6] > result.seconds[0] + 60
  expect result.place_of(result.placed[0]) == 1
}

test "a group that's strung out at the line still shares its first rider's time" {
  var race = race_over([(4, steep)]), rng = random.new(1)
  race.give(1, :push)
  ride(edit race, 4)
  result = judge(race, edit rng)
  clocks = race.clocks()
  expect race.groups().any(group => group.any(id => clocks[id] > clocks[group[0]] + 1_000))
  for group in race.groups() {
    expect group.all(id => result.seconds[id] == clocks[group[0]] / 1000)
  }
}

test "a lead-out helps a sprinter, and a rider who's easing doesn't sprint" {
  var race = race_over([(1, flat)])
  ride(edit race, 1)
  bunch = race.groups()[0]
  unaided = sprint_score(race, bunch, 6, luck: 0)
  race.give(4, :push)
  expect sprint_score(race, bunch, 6, luck: 0) > unaided
  expect sprint_score(race, bunch.filter(id => id != 4), 6, luck: 0) == unaided

  var rng = random.new(1)
  race.give(6, :ease)
  expect judge(race, edit rng).place_of(6) == 56
}
