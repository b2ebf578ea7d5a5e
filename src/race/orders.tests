import ../fixtures { flat, race_over, ride }
import ../route { Terrain }

test "an attack opens a gap, costs burst, and carries on as a ride off the front" {
  var race = race_over([(each(10, 30), flat)])
  race.give(engine, :attack)
  for _ in 0..3 { race.ride_furlong() }
  expect race.groups()[0] == [engine]
  expect race.racers[engine].legs.burst_percent() == 40
  expect race.racers[engine].order == if race.miles_to_go() == 10 { :push } else { :lead }
}

test "an attack ends in a push from 15 miles out, and saying it again doesn't make it longer" {
  (miles, after) = each((15, Order.push), (16, Order.lead))
  var race = race_over([(miles, flat)])
  for _ in 0..3 {
    race.give(engine, :attack)
    race.ride_furlong()
  }

  expect race.racers[engine].order == after
}

test "in a trial, an attack ends in a push however far there is to go" {
  var race = race_over([(20, flat)], each(Terrain.team_trial, Terrain.solo_trial))
  race.give(engine, :attack)
  ride(edit race, 1)
  expect race.racers[engine].order == :push
}

test "a fetch in the middle of an attack doesn't start the attack again" {
  var race = race_over([(30, flat)])
  race.give(engine, :attack)
  race.give(engine, :fetch)
  ride(edit race, 1)
  expect race.racers[engine].order == :lead
}

test "a marker keeps his man through a fetch, and loses him with any other order" {
  order = each(Order.all)
  var race = race_over([(30, flat)])
  race.give(second_climber, :mark, man: rival_captain)
  if each(false, true) { race.give(second_climber, :fetch) }
  race.give(second_climber, order)
  ride(edit race, 1)
  expect race.racers[second_climber].man == if order == :fetch { rival_captain } else { none }
  expect (race.racers[second_climber].order == :mark) == (order is :mark | :fetch)
}

test "a whole team starts a trial on push, and of single riders only the leader" {
  (terrain, orders) = each(
    (Terrain.team_trial, "push push push push push push push"),
    (Terrain.solo_trial, "sit sit push sit sit sit sit"),
  )

  var race = race_over([(1, flat)], terrain)
  for id in [2, 9] { race.make_leader(id) }
  race.line_up()
  for team in race.racers[..14].chunks(7) {
    expect team.map(racer => racer.order.name).join(" ") == orders
  }
}
