import ./fixtures { after_stages, ride_stage }
import ./race { put_at }
import ./route { Terrain }

// Only this module can change a tour's race, so this lends it to the tests of others.
pub fn race_in(tour: Tour) -> edit Race { tour.race }

// The morning of a tour's first stage of this kind. To save time, everyone has been given an hour
// for each earlier stage.
pub fn morning_of(terrain: Terrain, seed: Int = 1, leader: RiderId = 0) -> Tour {
  var tour = Tour(seed, 2)
  tour.make_leader(leader)
  while tour.race.stage.terrain != terrain {
    finish_in(edit tour, List.filled(field_size, 3_600_000))
  }

  tour
}

// Ends today's stage, with the riders on these clocks.
pub fn finish_in(edit tour: Tour, clocks: [Size]) {
  put_at(edit tour.race, tour.race.stage.miles.size, clocks)
  tour.finish_stage()
}

test "each rider takes three quarters of his fatigue into the next day, and less after a rest" {
  var tour = Tour(1, 2)
  for day in 1..=7 {
    ride_stage(edit tour, is_assisted: true)
    evening = tour.race.racers.map(racer => racer.legs.fatigue)
    tour.finish_stage()
    for id, racer in tour.race.racers {
      expected = if day == 7 { evening[id] * 9 / 16 } else { evening[id] * 3 / 4 }
      expect evening[id] > 0 and expected <= racer.legs.fatigue <= expected + 2
      expect racer.legs.burst_percent() == 100 and racer.clock_ms == 0
    }
  }
}

test "the standings add up the stage results" {
  tour = after_stages(7, seed: 2)
  for id, record in tour.standings.records {
    expect record.total_seconds == tour.results.sum(stage => stage.seconds[id])
  }
}

test "a team with no orders loses to one that's directed" {
  set_time_limit(120s)
  seed = each(1..=3)
  directed = after_stages(7, seed).standings
  abandoned = after_stages(7, seed, is_assisted: false).standings
  expect directed.place_of(0) < abandoned.place_of(0)
}

test "sprinters win on the flat, captains in the mountains, and sometimes a helper gets away" {
  set_time_limit(120s)
  tour = after_stages(21, weeks: 3)
  winners = List.filled_by(21, day => {
    (tour.stages[day].terrain, tour.riders[tour.results[day].placed[0]].role)
  })

  expect winners.count(winner => winner == (:flat, :sprinter)) >= 2
  expect winners.count(winner => winner == (:mountains, :captain)) >= 4
  expect winners.any(((_, role)) => role is :climber | :engine | :all_rounder)
  for day, stage in tour.stages {
    expect 18 <= stage.miles.size * 3600 / tour.results[day].seconds[0] <= 30  // mph
  }
}

test "the other cars never give orders to the player's riders" {
  var tour = Tour(3, 1)
  tour.give(4, :lead)
  ride_stage(edit tour, is_assisted: false)
  expect tour.race.racers[..7].map(racer => racer.order.name).join(" ")
    == "mark sit sit sit lead sit sit"
}

test "the player's choice of leader lasts, and he starts each day marking" {
  var tour = Tour(3, 1)
  tour.make_leader(2)
  ride_stage(edit tour, is_assisted: true)
  tour.finish_stage()
  expect tour.leader() == 2 and tour.race.racers[2].order == :mark
}

test "the contenders are the overall leader, and team leaders within eight minutes of a captain" {
  var tour = Tour(1, 1), seconds = List.filled(field_size, Size(9_000))
  seconds[9] = 1_000   // a helper, who leads the tour
  seconds[7] = 2_000   // the best captain
  seconds[10] = 2_000  // another helper
  seconds[14] = 2_480
  seconds[21] = 2_481
  seconds[2] = each(2_480, 2_481)
  tour.make_leader(2)

  stage = StageResult { placed: roster.everyone().sorted_by(id => seconds[id]), seconds }
  tour.standings.add(stage)
  tour.results.push(stage)
  expect tour.contenders() == if seconds[2] == 2_480 { [2, 7, 9, 14] } else { [7, 9, 14] }
}

test "each day has its own stage, and form varies by up to 1.2%" {
  var tour = Tour(1, 1), forms = List<Form>()
  for day in 1..=3 {
    ride_stage(edit tour, is_assisted: true)
    tour.finish_stage()
    expect tour.race.stage == tour.stages[day]
    forms += tour.race.racers.map(racer => racer.legs.form)
  }

  expect forms.min() == 988 and forms.max() == 1012
}

test "the leader whom the player chose starts a trial for single riders on push" {
  tour = morning_of(:solo_trial, leader: 2)
  expect tour.race.racers[..14].map(racer => racer.order.name).join(" ")
    == "sit sit push sit sit sit sit push sit sit sit sit sit sit"
}

test "a trial's times and places count overall" {
  var tour = morning_of(each(Terrain.team_trial, Terrain.solo_trial))
  day = tour.results.size
  ride_stage(edit tour, is_assisted: true)
  tour.finish_stage()
  result = tour.results[day]
  expect Set.of(result.seconds).size >= 8
  for id, record in tour.standings.records {
    expect record.total_seconds == day * 3_600 + result.seconds[id]
    expect record.places[day] == result.place_of(id)
  }
}
