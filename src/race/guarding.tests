import ../fixtures { flat, race_over, ride, steep }
import ../route { Terrain }

test "a guard takes on fatigue to spare his leader" {
  var bare = race_over([(40, flat)])
  bare.give(rival_climber, :push)
  var guarded = copy bare
  guarded.give(engine, :guard)
  ride(edit bare, 40)
  ride(edit guarded, 40)
  expect guarded.racers[captain].legs.fatigue * 3 < bare.racers[captain].legs.fatigue * 2
  expect guarded.racers[engine].legs.fatigue > bare.racers[engine].legs.fatigue
}

test "a leader has his guards' cover unless he's working or fetching" {
  order = each(Order.all)
  var bare =
    race_over([(1, each(flat, Road { wind: :cross }))], each(Terrain.flat, Terrain.team_trial))
  if not is_allowed(order, bare.start()) { return }

  bare.give(climber, :push)
  bare.give(captain, order)
  var guarded = copy bare
  guarded.give_all([engine, engine + 1], :guard)
  bare.ride_furlong()
  guarded.ride_furlong()
  cover = if bare.stage.is_trial() or bare.road() == flat { 18 } else { 27 }
  open = bare.racers[captain].last_move?.shelter else panic("he has just moved")
  expect guarded.racers[captain].last_move?.shelter
    == if order is :lead | :push | :attack | :fetch { open } else { open + cover }
}

test "a guard needs half his burst to give cover" {
  (overdrawn, shelter) = each((0, 50), (1, 38))
  var race = race_over([(1, flat)])
  race.give(rival_climber, :lead)
  race.give(engine, :guard)
  edit legs = race.racers[engine].legs
  legs.spend(legs.steady_joules(20_000) + legs.burst / 2 + overdrawn, 20_000)
  race.ride_furlong()
  expect race.racers[captain].last_move?.shelter == shelter
}

test "guards wait for a dropped leader, and tow him back" {
  var race = race_over([(1, steep), (20, flat)])
  race.make_leader(sprinter)
  race.give(sprinter, :ease)
  race.give(rival_climber, :push)
  ride(edit race, 1)
  expect race.group_of(sprinter) > race.group_of(engine)

  race.give(rival_climber, :sit)
  race.give(sprinter, :sit)
  race.give(engine, :guard)
  race.ride_furlong()
  expect race.group_of(engine) == race.group_of(sprinter)

  ride(edit race, 15)
  expect race.group_of(sprinter) == race.group_of(rival_captain)
}

test "guards tow a starving leader at a pace that he can hold" {
  var alone = race_over([(5, flat)])
  alone.starve([captain])
  alone.racers[captain].clock_ms = 120_000

  var towed = copy alone
  for id in 1..=each(1, 2, 6) { towed.give(id, :guard) }
  ride(edit alone, 5)
  ride(edit towed, 5)
  expect towed.racers[captain].last_move?.place == :wheels
  expect towed.racers[captain].clock_ms + 30_000 < alone.racers[captain].clock_ms
}

test "behind the favorites, a guard tows a leader who's sitting in with his man" {
  var race = race_under_way(each(flat, steep))
  race.leave_behind([captain, engine, rival_captain])
  race.give(captain, :mark, man: rival_captain)
  race.give(engine, :guard)
  expect race.jobs_of([captain, engine]) == "wheels push"
}

test "a guard who's behind his leader eases, and gets no lift up the road" {
  var race = race_over([(4, steep)])
  race.give(climber, :push)
  ride(edit race, 3)
  expect race.group_of(sprinter) > race.group_of(captain)

  var easing = copy race
  easing.give(sprinter, :ease)
  race.give(sprinter, :guard)
  ride(edit easing, 1)
  ride(edit race, 1)
  expect race.clocks() == easing.clocks() and race.group_of(sprinter) > race.group_of(captain)
}

test "a guard waits only if he's in a group ahead of his leader's" {
  gap_ms = each(3_000, 3_001)
  var race = race_over([(1, flat)])
  race.give(engine, :guard)
  race.racers[captain].clock_ms = gap_ms
  race.wait_for_leaders()
  expect race.racers[engine].clock_ms == if gap_ms == 3_000 { 0 } else { gap_ms }
  expect race.racers[engine + 1].clock_ms == 0
}
