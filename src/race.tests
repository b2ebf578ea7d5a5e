import ./fixtures { flat, race_over, ride, steep }

// The player's riders.
const captain = 0
const climber = 1
const engine = 4
const sprinter = 6

fn Race.group_of(self, id: RiderId) -> Int { groups.find(@groups(), id) }

test "a bunch with no orders rolls to the finish together" {
  var race = race_over([(20, flat)])
  ride(edit race, 20)
  expect race.is_over() and race.groups().size == 1
}

test "leading tires a rider more than sitting in" {
  var race = race_over([(40, flat)])
  race.give(engine, :lead)
  ride(edit race, 40)
  expect race.racers[engine].legs.fatigue > 3 * race.racers[engine + 1].legs.fatigue
}

test "a hard climb splits the bunch, and a chase on the flat merges it again" {
  var race = race_over([(3, steep), (40, flat)])
  race.give(climber, :push)
  ride(edit race, 3)
  expect race.group_of(captain) == 0 and race.group_of(sprinter) > 0

  race.give(climber, :sit)
  race.give(sprinter, :push)
  ride(edit race, 25)
  expect race.group_of(sprinter) == race.group_of(captain)
}

test "riders eat what they carry, and then go hungry" {
  var race = race_over([(100, flat)])
  race.give(engine, :lead)
  ride(edit race, 20)
  expect race.racers[engine].rations == 1

  ride(edit race, 80)
  expect race.racers[engine].rations == 0 and race.racers[engine].legs.is_hungry()
  expect not race.racers[captain].legs.is_hungry()
}
