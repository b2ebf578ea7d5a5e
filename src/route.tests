fn tour(seed: Int, weeks: Weeks = 3) -> List<Stage> {
  var rng = random.new(seed)
  generate(edit rng, weeks)
}

test "a tour goes from town to town, and each week ends on a summit" (seed: Int, weeks: Weeks) {
  stages = tour(seed, weeks)
  expect stages.size == 7 * weeks
  expect Set.of(stages.map(stage => copy stage.to)).size == stages.size
  for day, stage in stages {
    expect 45 <= stage.miles.size <= 125
    if day > 0 { expect stage.from == stages[day - 1].to }
    if day % 7 == 6 { expect stage.climb_at(stage.miles.size - 1) is not none }
  }
}

test "every steep mile belongs to a named climb" (seed: Int) {
  for stage in tour(seed) {
    expect stage.climbs.is_empty() == (stage.terrain == :flat)
    for mile, road in stage.miles {
      expect (road.grade > 30) == (stage.climb_at(mile) is not none)
    }
  }
}

test "the seed decides the route" {
  expect tour(1) == tour(1)
  expect tour(1) != tour(2)
}
