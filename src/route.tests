fn tour(seed: Int, weeks: Weeks = 3) -> List<Stage> {
  var rng = random.new(seed)
  generate(edit rng, weeks)
}

test "a tour goes from town to town, and each week ends on a summit" (seed: Int, weeks: Weeks) {
  stages = tour(seed, weeks)
  expect stages.size == 7 * weeks
  expect Set.of(stages.map(stage => copy stage.to)).size == stages.size
  for day, stage in stages {
    expect if stage.is_trial() {
      15 <= stage.miles.size <= 20
    } else {
      45 <= stage.miles.size <= 125
    }

    if day > 0 { expect stage.from == stages[day - 1].to }
    if day % 7 == 6 { expect stage.climb_at(stage.miles.size - 1) is not none }
  }
}

test "every steep mile belongs to a named climb" (seed: Int) {
  for stage in tour(seed) {
    expect stage.climbs.is_empty() == (stage.terrain == :flat)
    for mile, road in stage.miles {
      expect (road.grade > 30) == (stage.climb_at(mile) is not none)
    }
  }
}

test "the seed decides the route" {
  expect tour(1) == tour(1)
  expect tour(1) != tour(2)
}

test "each week has one time trial, in place of a flat stage that isn't its first" (
  seed: Int,
  weeks: Weeks,
) {
  for week, stages in tour(seed, weeks).chunks(7).list() {
    terrains = stages.map(stage => stage.terrain)
    trial: Terrain = if week == 0 { :team_trial } else { :solo_trial }
    expect terrains[0] == :flat and terrains[1..6].has(trial)
    for terrain in [Terrain.flat, :hills, :mountains] {
      expect terrains.count(each => each == terrain) == 2
    }
  }
}

test "a time trial has one hill of a mile or two, and its descent" (seed: Int) {
  for stage in tour(seed).filter(stage => stage.is_trial()) {
    [hill] = stage.climbs else panic("there isn't just one hill")
    length = hill.top - hill.foot
    expect 1 <= length <= 2
    expect stage.miles[hill.top..hill.top + length].all(road => road.grade < -30)
  }
}

test "time trials come on any of five days, at every length and in every wind" {
  var days = Set<Int>(), lengths = Set<Int>(), winds = Set<Wind>()
  for seed in 0..40 {
    for day, stage in tour(seed) {
      if not stage.is_trial() { continue }
      days.add(day + 1)
      lengths.add(stage.miles.size)
      winds.extend(stage.miles.map(road => road.wind))
    }
  }

  expect days.keys().sorted() == [2, 3, 4, 5, 6, 9, 10, 11, 12, 13, 16, 17, 18, 19, 20]
  expect lengths.size == 6 and winds.size == Wind.all.size
}
