import ../fixtures { flat, race_over, ride }

fn Race.next_pace(self, id: RiderId) -> Pace {
  move = @plan_furlong()[id] else panic("every rider has a move")
  move.pace
}

fn pace_beside_his_double(id: RiderId) -> Pace {
  var race = race_over([(1, flat)])
  race.racers[id + 1] = race.racers[id]
  race.leave_behind([id, id + 1])
  race.next_pace(id)
}

test "the head of a strung-out bunch doesn't stop for a rider who's working at its tail" {
  var idle = race_over([(1, flat)])
  for id in 48..56 { idle.racers[id].clock_ms = (id - 47) * 3_000 }
  expect idle.groups().size == 1

  var race = copy idle
  race.give(53, :push)
  idle.ride_furlong()
  race.ride_furlong()
  expect race.racers[captain].clock_ms <= idle.racers[captain].clock_ms
}

test "a fresh rider who's sitting with starving ones rides as he would beside his double" {
  starving: List<RiderId> = each([climber], [rival_climber], [climber, rival_climber])
  var race = race_over([(1, flat)])
  race.starve(starving)
  race.leave_behind(starving + [engine])
  expect race.next_pace(engine) == pace_beside_his_double(engine)
}

test "on a climb, a fresh rider who's sitting leaves a starving one within a mile" {
  var race = race_over([(1, Road { grade: 70 })])
  race.starve([climber])
  race.leave_behind([climber, engine])
  ride(edit race, 1)
  expect race.group_of(engine) < race.group_of(climber)
}

test "a starving rival's guards don't hold back a fresh rider" {
  guards: List<RiderId> = [rival_climber, rival_climber + 1]
  var race = race_over([(1, flat)])
  race.starve([rival_captain])
  race.leave_behind(guards + [rival_captain, engine])
  for id in guards { race.give(id, :guard) }
  expect race.next_pace(engine) <= pace_beside_his_double(engine)
}

test "three starving riders who are sitting roll to the finish, behind the stronger two" {
  trio: List<RiderId> = [climber, engine, sprinter]
  var race = race_over([(10, flat)])
  race.starve(trio)
  race.leave_behind(trio)
  ride(edit race, 10)
  expect race.is_over() and race.groups()[1].sorted() == trio
  expect trio.count(id => race.racers[id].last_move?.place == :front) == 2
}

test "a rider alone takes the same time on sit as on lead" {
  (road, lead_ms) = each(
    (flat, 690_495),
    (Road { wind: :head }, 795_793),
    (Road { wind: :tail }, 604_630),
    (Road { wind: :cross }, 709_880),
    (Road { grade: 70 }, 1_402_494),
    (Road { grade: -70 }, 417_365),
  )

  var race = race_over([(5, road)])
  race.leave_behind([engine])
  race.give(engine, each(Order.lead, Order.sit))
  ride(edit race, 5)
  expect race.racers[engine].clock_ms == 600_000 + lead_ms
}

test "alone, on any road and any legs, sitting and fetching go just as fast as leading" (
  id: RiderId,
  legs: Legs,
  road: Road,
) {
  paces = [Order.lead, :sit, :fetch].map(order => {
    var race = race_over([(1, road)])
    race.racers[id].legs = legs
    race.leave_behind([id])
    race.give(id, order)
    race.next_pace(id)
  })

  expect paces[1] == paces[0] and paces[2] == paces[0]
}
