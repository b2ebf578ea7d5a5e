import ../fixtures { burn_fuel, flat, race_over, ride, steep }
import ../legs { Percent }
import ./referee { ride_and_check }

fn Race.goes_with_attack(self, id: RiderId) -> Bool { @jumps(id, @groups()[@group_of(id)]) }

// Following an attack.

test "a marker goes with a contender's attack, and lets a helper go" {
  attacker: RiderId = each(rival_captain, rival_climber)
  var race = race_over([(5, steep)])
  race.give(captain, :mark)
  race.give(attacker, :attack)
  ride(edit race, 1)
  expect race.group_of(attacker) == 0
  expect race.group_of(captain) == if attacker == rival_captain { 0 } else { 1 }
}

test "markers don't follow a starving contender's attack out of the back of the bunch" {
  var race = race_over([(1, flat)])
  race.starve([captain])
  race.give(engine, :push)
  race.give(rival_captain, :mark)
  race.give(captain, :attack)
  ride(edit race, 1)
  expect race.group_of(rival_captain) == 0 and race.group_of(captain) == 1
}

// The attacker may be too spent to get away, or the bunch too fast. The markers are fresh.
test "following an attack never costs a marker time" (
  fuel: Percent,
  burst: Percent,
  workers: List<RiderId>,
  road: Road,
) {
  var sitting = race_over([(1, road)])
  for id in workers { sitting.give(id, :push) }
  for id in roster.captains() { sitting.give(id, :sit) }
  sitting.give(captain, :attack)
  edit legs = sitting.racers[captain].legs
  burn_fuel(edit legs, fuel)
  work = legs.steady_joules(20_000) + legs.burst * (100 - burst) / 100
  if legs.can_spend(work, 20_000) { legs.spend(work, 20_000) }

  var marking = copy sitting
  markers = roster.captains().filter(id => id != captain)
  for id in markers { marking.give(id, :mark) }
  sitting.ride_furlong()
  marking.ride_furlong()
  for id in markers {
    expect marking.racers[id].clock_ms <= sitting.racers[id].clock_ms
  }
}

test "a marker answers a contender's attack only if his own man does" {
  his_order = each(Order.sit, Order.mark)
  var race = race_over([(5, steep)])
  race.give(captain, :mark, man: rival_captain)
  race.give(climber, :mark)
  race.give(rival_captain, his_order)
  race.give(other_captain, :attack)
  expect race.rides_as_on(captain, :sit) == (his_order == :sit)

  race.ride_furlong()
  expect race.groups()[0].sorted()
    == if his_order == :sit {
      [climber, other_captain]
    } else {
      [captain, climber, rival_captain, other_captain]
    }
}

test "a marker follows a man who's no contender, and a plain marker lets him go" {
  var race = race_over([(5, flat)])
  race.give(second_climber, :mark, man: rival_engine)
  race.give(captain, :mark)
  race.give(rival_engine, :attack)
  for _ in 0..3 { race.ride_furlong() }
  expect race.groups()[0].sorted() == [second_climber, rival_engine]
}

test "a marker goes with his man after a teammate's attack, but not after one that the man lets go" {
  attacker: RiderId = each(captain, rival_captain, engine)
  var race = race_over([(5, steep)])
  race.give(second_climber, :mark, man: rival_engine)
  race.give(rival_engine, :mark)
  race.give(attacker, :attack)
  expect race.goes_with_attack(second_climber) == (attacker == captain)
}

test "a marker doesn't follow his man's attack if it's slower than the rest of the group" {
  var race = race_over([(1, flat)])
  race.starve([rival_engine])
  race.give(engine, :push)
  race.give(second_climber, :mark, man: rival_engine)
  race.give(rival_engine, :attack)
  expect not race.goes_with_attack(second_climber) and race.rides_as_on(second_climber, :sit)
}

test "a marker doesn't follow anyone when his man attacks in another group" {
  var race = race_over([(1, steep)])
  race.leave_behind([rival_captain, rival_engine])
  race.give(captain, :mark, man: rival_captain)
  race.give_all([rival_captain, other_captain], :attack)
  expect race.rides_as_on(captain, :sit)
}

test "a marker who can't hold his man's attack is dropped, with no shelter" {
  var race = race_over([(1, steep)])
  race.starve([sprinter])
  race.give(sprinter, :mark, man: rival_climber)
  race.give(rival_climber, :attack)
  expect race.goes_with_attack(sprinter)

  ride_and_check(edit race)
  move = race.racers[sprinter].last_move else panic("he has just moved")
  expect move.place == :dropped and move.shelter == 0
}

test "a marker who's fetching doesn't follow his man" {
  var race = race_over([(5, flat)])
  race.give(second_climber, :mark, man: rival_engine)
  race.give(second_climber, :fetch)
  race.give(rival_engine, :attack)
  expect not race.goes_with_attack(second_climber)
}

// Chasing.

test "a marker who's left on his own keeps racing, even ahead of the favorites" {
  var race = race_over([(5, steep)])
  race.give(captain, :attack)
  ride(edit race, 1)
  var sitting = copy race
  sitting.give(captain, :sit)
  race.give(captain, :mark)
  ride(edit sitting, 1)
  ride(edit race, 1)
  expect race.racers[captain].clock_ms < sitting.racers[captain].clock_ms
}

test "a marker who's alone rides flat out, though he's ahead of his man" {
  var race = race_under_way(flat)
  race.racers[captain].clock_ms = 0
  race.give(captain, :mark, man: rival_captain)
  expect race.chases(captain)
}

test "a marker among the favorites chases only if his man is in a group ahead" {
  ahead_ms = each(60_000, 3_001, 3_000, 0, -3_001, -60_000)
  var race = race_under_way(flat)
  race.racers[rival_engine].clock_ms -= ahead_ms
  race.give(all_rounder, :mark, man: rival_engine)
  expect race.chases(all_rounder) == (ahead_ms > 3_000)
}

test "a marker doesn't chase a man who's far ahead in the same long group" {
  var race = race_under_way(flat)
  for id in 50..56 { race.racers[id].clock_ms -= (id - 49) * 3_000 }
  race.give(all_rounder, :mark, man: 55)
  expect race.groups().size == 1 and not race.chases(all_rounder)
}

test "behind the favorites, a marker sits in with his man, where a plain marker chases" {
  var race = race_under_way(flat)
  for id in [captain, rival_captain, 8, 15, 22] { race.racers[id].clock_ms += 60_000 }
  race.give(captain, :mark, man: rival_captain)
  expect not race.chases(captain)

  race.give(captain, :mark)
  expect race.chases(captain)
}

test "a marker ahead of the favorites chases a man who's further ahead" {
  var race = race_under_way(flat)
  race.racers[rival_engine].clock_ms = 0
  for id in [all_rounder, rival_climber] { race.racers[id].clock_ms = 30_000 }
  race.give(all_rounder, :mark, man: rival_engine)
  expect race.chases(all_rounder)
}

test "a marker who has chased his man down sits in again" {
  var race = race_over([(10, flat)])
  for id in everyone() {
    race.racers[id].clock_ms = if id == rival_climber { 0 } else { 10_000 }
  }

  race.give(engine, :mark, man: rival_climber)
  expect race.chases(engine)

  ride(edit race, 5)
  expect race.groups().size == 1 and not race.chases(engine)
}

// Leaving the chase to a guard.

test "a dropped leader leaves the chase to his guard, except on a climb" {
  (road, place) = each((flat, pack.Place.wheels), (steep, pack.Place.front))
  var race = race_over([(1, road)])
  for id in [captain, engine] { race.racers[id].clock_ms = 120_000 }
  race.give(captain, :mark)
  race.give(engine, :guard)
  race.ride_furlong()
  expect race.racers[captain].last_move?.place == place
}

test "a dropped marker chases, if the guard beside him is someone else's or is starving" {
  marker: RiderId = each(climber, captain)
  var sitting = race_over([(5, flat)])
  for id in [marker, engine] { sitting.racers[id].clock_ms = 120_000 }
  if marker == captain { sitting.starve([engine]) }

  sitting.give(marker, :mark)
  var guarding = copy sitting
  guarding.give(engine, :guard)
  ride(edit sitting, 5)
  ride(edit guarding, 5)
  expect guarding.racers[marker].clock_ms == sitting.racers[marker].clock_ms
}

test "a leader leaves the chase of his man to a guard only behind the favorites, off the climbs" {
  (road, behind_ms, jobs) =
    each((flat, 0, "push cover"), (flat, 60_000, "wheels push"), (steep, 60_000, "push push"))

  var race = race_under_way(road)
  race.racers[rival_engine].clock_ms = 0
  for id in [captain, engine] { race.racers[id].clock_ms += behind_ms }
  race.give(captain, :mark, man: rival_engine)
  race.give(engine, :guard)
  expect race.jobs_of([captain, engine]) == jobs
}
