import ./fixtures { flat, race_over, ride, riders }

// The second team's orders, from its captain to its sprinter.
fn orders_in(race: Race, plan: Plan) -> Text {
  var rng = random.new(1)
  field = riders()
  standings = Standings()
  on_road = race.groups()
  view = View { race, riders: field, standings, on_road, team: 1, plan }
  view.orders(edit rng).map(((_, order)) => order.name).join(" ")
}

test "with nothing happening, one helper guards the captain" {
  expect orders_in(race_over([(50, flat)]), :quiet) == "mark sit sit sit guard sit sit"
}

test "a captain up the road is chased, and a helper is given some rope" {
  escapee: RiderId = each(0, 4)
  var race = race_over([(50, flat)])
  race.give(escapee, :attack)
  ride(edit race, 3)
  expect orders_in(race, :quiet).count("push") == if escapee == 0 { 3 } else { 0 }
}

test "a sprinter is led out, and does no work himself" {
  expect orders_in(race_over([(2, flat)]), :sprint) == "mark sit sit push push guard sit"
}
