import ./fixtures { flat, race_over, ride, riders, steep }

test "a bunch shares one time, and a sprinter wins it" (seed: Int) {
  var race = race_over([(2, flat)]), rng = random.new(seed)
  ride(edit race, 2)
  result = judge(race, edit rng)
  expect Set.of(result.seconds).size == 1
  expect riders()[result.placed[0]].role is :sprinter | :all_rounder
}

test "everyone is placed once, and never ahead of a rider with a better time" {
  var race = race_over([(6, steep)]), rng = random.new(1)
  race.give(1, :push)
  ride(edit race, 6)
  result = judge(race, edit rng)
  expect result.placed.sorted() == roster.everyone()
  expect result.placed.map(id => result.seconds[id]).is_sorted()
  expect result.seconds[6] > result.seconds[0] + 60
  expect result.place_of(result.placed[0]) == 1
}
