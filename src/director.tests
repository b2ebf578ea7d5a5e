import ./fixtures { flat, race_over, ride, riders, steep }
import ./legs { tire }
import ./race { is_allowed, put_at }
import ./road { Road }

fn team_orders(race: Race, team: TeamId, plan: Plan) -> List<(RiderId, Order)> {
  var rng = random.new(1)
  field = riders()
  standings = Standings()
  on_road = race.groups()
  view = View { race, riders: field, standings, on_road, team, plan }
  view.orders(edit rng)
}

fn second_teams_orders(race: Race, plan: Plan) -> List<(RiderId, Order)> {
  team_orders(race, 1, plan)
}

// The second team's orders, from its captain to its sprinter.
fn orders_in(race: Race, plan: Plan) -> Text {
  second_teams_orders(race, plan).map(((_, order)) => order.name).join(" ")
}

test "with nothing happening, one helper guards the captain" {
  expect orders_in(race_over([(50, flat)]), :quiet) == "mark sit sit sit guard sit sit"
}

test "a captain up the road is chased, and a helper is given some rope" {
  escapee: RiderId = each(0, 4)
  var race = race_over([(50, flat)])
  race.give(escapee, :attack)
  ride(edit race, 3)
  expect orders_in(race, :quiet).count("push") == if escapee == 0 { 3 } else { 0 }
}

test "a sprinter is led out, and does no work himself" {
  expect orders_in(race_over([(2, flat)]), :sprint) == "mark sit sit push push guard sit"
}

// A team trial in which the second team's riders are this many seconds down.
fn team_trial(road: Road, seconds: [Size]) -> Race {
  var race = race_over([(15, road)], :team_trial)
  put_at(edit race, 5, List.filled(7, Size(0)) + seconds.map(count => Size(count * 1000)))
  race
}

fn team_trial_orders(road: Road, seconds: [Size]) -> Text {
  orders_in(team_trial(road, seconds), :quiet)
}

test team_trial_orders {
  flat, [0, 0, 0, 0, 0, 0, 0]   => "push push push push push push push"

  // Those ahead of the fourth rider sit up, once they're over the hill.
  steep, [0, 0, 0, 9, 9, 9, 20] => "push push push push push push push"
  flat, [0, 0, 0, 9, 9, 9, 20]  => "sit sit sit push push push push"

  // A dropped leader gets all who can be spared, weakest first, and never nobody.
  flat, [9, 0, 0, 0, 0, 0, 0]   => "push push guard push push push guard"
  flat, [9, 0, 0, 0, 0, 9, 9]   => "push push push push push guard guard"
  flat, [9, 0, 0, 0, 0, 20, 20] => "push push guard push push push push"
  steep, [9, 0, 0, 9, 9, 9, 9]  => "push guard guard push push push push"
}

test "in a team trial, a leader who's dropped is always sent help" (seconds: [u8; 7], road: Road) {
  race = team_trial(road, seconds.map(count => Size(count % 16)))
  on_road = race.groups()
  is_dropped = any id in 8..14 { groups.find(on_road, id) < groups.find(on_road, 7) }
  orders = second_teams_orders(race, each(Plan.all))
  expect is_dropped == orders.any(((id, order)) => {
    order == :guard and groups.find(on_road, id) <= groups.find(on_road, 7)
  })

  expect orders.all(((_, order)) => is_allowed(order, :teams))
}

test "when the hill splits a team, its car gets more from it than a push all the way" {
  stage = race_over([(6, flat), (2, steep), (2, Road { grade: -80 }), (8, flat)], :team_trial).stage
  var field = riders()
  for id in 10..14 { tire(edit field[id].legs, 30) }
  var pushing = Race(stage, field, roster.captains())
  pushing.line_up()
  var directed = copy pushing
  while not directed.is_over() {
    for (id, order) in second_teams_orders(directed, :quiet) { directed.give(id, order) }
    ride(edit directed, 1)
    ride(edit pushing, 1)
  }

  expect finish.starter_ms(directed, 7) < finish.starter_ms(pushing, 7)
}

test "riding singly, contenders push, one helper may try for the stage, and the rest ease" {
  (contenders, plan, orders) = each(
    ([7, 0], Plan.quiet, "push ease ease ease ease ease ease"),
    ([7, 9], Plan.quiet, "push ease push ease ease ease ease"),
    ([0, 1], Plan.quiet, "ease ease ease ease ease ease ease"),
    ([7, 0], Plan.breakaway, "push ease ease ease push ease ease"),
  )

  stage = race_over([(2, flat), (2, steep), (11, flat)], :solo_trial).stage
  var race = Race(stage, riders(), contenders.map(id => RiderId(id)))
  while not race.is_over() {
    expect orders_in(race, plan) == orders
    for (id, order) in second_teams_orders(race, plan) { race.give(id, order) }
    ride(edit race, 1)
  }
}

// The player's team and one rival team, so that their riders are often contenders.
type Few = Int where 0 <= it < 14

test "riding singly, the player's leader always pushes, and a rival's only if he's a contender" (
  leader: Few,
  contenders: List<Few>,
  plan: Plan,
  road: Road,
) {
  stage = race_over([(15, road)], :solo_trial).stage
  var race = Race(stage, riders(), contenders.map(id => RiderId(id)))
  race.make_leader(leader)
  orders = team_orders(race, team_of(leader), plan)
  expect orders.has((leader, if leader < 7 or contenders.has(leader) { :push } else { :ease }))

  others = orders.filter(((id, _)) => id != leader)
  expect others.size == 6
  expect others.all(((id, order)) => order == :push or (order == :ease and not contenders.has(id)))
  expect others.count(((id, order)) => order == :push and not contenders.has(id))
    == Int(plan == :breakaway and others.any(((id, _)) => not contenders.has(id)))
}
