import ./fixtures { burn_fuel, flat, race_over, ride, steep }
import ./legs { Percent, tire }
import ./race/referee { ride_and_check }
import ./route { Terrain }

// The player's riders, and some rivals, by their roles.
const captain = 0
const climber = 1
const second_climber = 2
const all_rounder = 3
const engine = 4
const sprinter = 6
const rival_captain = 7
const rival_climber = 8
const rival_engine = 11
const other_captain = 14
const own_team: List<RiderId> = roster.members_of(0)

fn Race.group_of(self, id: RiderId) -> Int { groups.find(@groups(), id) }

// These riders have no food, and this percentage of their fuel.
fn Race.starve(edit self, ids: [RiderId], fuel: Percent = 0) {
  for id in ids {
    burn_fuel(edit @racers[id].legs, fuel)
    @racers[id].rations = 0
  }
}

fn Race.give_all(edit self, ids: [RiderId], order: Order) {
  for id in ids { @give(id, order) }
}

// These riders are a group of their own, ten minutes behind the rest.
fn Race.leave_behind(edit self, ids: [RiderId]) {
  for id in ids { @racers[id].clock_ms = 600_000 }
}

// Everyone starts a minute into the stage, so that a rider can be put up the road.
fn race_under_way(road: Road, terrain: Terrain = :flat) -> Race {
  var race = race_over([(1, road)], terrain)
  for edit racer in race.racers { racer.clock_ms = 60_000 }
  race
}

fn Race.on_order(self, id: RiderId, order: Order) -> Race {
  var race = copy self
  race.give(id, order)
  race
}

// Whether everyone's next move is what it would be if this rider had that order instead.
fn Race.rides_as_on(self, id: RiderId, order: Order) -> Bool {
  @plan_furlong() == @on_order(id, order).plan_furlong()
}

// Whether a marker rides the next furlong as he would on `push`, or else as he would on `sit`.
fn Race.chases(self, id: RiderId) -> Bool {
  expect @rides_as_on(id, :push) != @rides_as_on(id, :sit)
  @rides_as_on(id, :push)
}

fn Race.jobs_of(self, ids: [RiderId]) -> Text {
  on_road = @groups()
  place = @group_of(ids[0])
  ids.map(id => @job_of(id, on_road[place], @are_behind_favorites(on_road)[place]).name).join(" ")
}

// For the tests of other modules, this leaves a rider with no food, and about to go hungry.
pub fn run_low(edit race: Race, id: RiderId) { race.starve([id], fuel: 31) }

// For the tests of other modules, this puts the riders at a mile, with these clocks.
pub fn put_at(edit race: Race, mile: Int, clocks: [Size]) {
  race.furlongs_done = mile * furlongs_per_mile
  for id, clock in clocks { race.racers[id].clock_ms = clock }
}

// The bunch and its groups.

test "a bunch with no orders rolls to the finish together" {
  var race = race_over([(20, flat)])
  ride(edit race, 20)
  expect race.is_over() and race.groups().size == 1
}

test "leading tires a rider more than sitting in" {
  var race = race_over([(40, flat)])
  race.give(engine, :lead)
  ride(edit race, 40)
  expect race.racers[engine].legs.fatigue > 3 * race.racers[engine + 1].legs.fatigue
}

test "a hard climb splits the bunch, and a chase on the flat merges it again" {
  var race = race_over([(3, steep), (40, flat)])
  race.give(climber, :push)
  ride(edit race, 3)
  expect race.group_of(captain) == 0 and race.group_of(sprinter) > 0

  race.give(climber, :sit)
  race.give(sprinter, :push)
  ride(edit race, 25)
  expect race.group_of(sprinter) == race.group_of(captain)
}

test "the favorites are the group with the most contenders, or the first of two such" {
  (dropped, favorites) = each((3, 0), (4, 0), (5, 1))
  var race = race_over([(1, flat)])
  for team in 0..dropped { race.racers[team * 7].clock_ms = 60_000 }
  expect race.find_favorites(race.groups()) == favorites
}

// The rules of the road.

type Gap = Int where 0 <= it <= 12_000

// How a rider begins a generated race, if not fresh and on the line.
data Outset { id: RiderId, behind_ms: Gap, fuel: Percent, has_food: Bool }

fn Racer.set_out(edit self, start: Outset) {
  burn_fuel(edit @legs, start.fuel)
  @clock_ms = start.behind_ms
  @rations = Int(start.has_food)
}

// A few riders, from two teams, so that orders often meet.
type Few = Int where 0 <= it < 14

// The player's riders, and a few rivals for them to mark.
type Own = Int where 0 <= it < 7
type Man = Int where 7 <= it < 14

// Any rider may get any order at any furlong, on any road.
test "every furlong keeps the rules of the road" (
  starts: List<Outset>,
  turns: List<(RiderId, Few, Order, (Own, Man)?, u8)>,
  road: Road,
) {
  var race = race_over([(12, road)], each(Terrain.flat, Terrain.team_trial, Terrain.solo_trial))
  for start in starts { race.racers[start.id].set_out(start) }

  for (id, other, order, marking, furlongs) in turns.first_items(24) {
    if is_allowed(order, race.start()) { race.give_all([id, other], order) }
    if marking is some((marker, man)) {
      race.give(marker, :mark, if race.stage.is_trial() { none } else { man })
    }

    for _ in 0..furlongs % 5 { ride_and_check(edit race) }
  }
}

test "a team that's starved, split and fed again keeps the rules of the road" {
  var race = race_over([(2, flat), (2, steep), (3, Road { wind: :cross })])
  for id in 0..14 { race.starve([id], fuel: id % 7 * 5) }

  carrier: RiderId = each(climber, engine)
  race.make_leader(sprinter)
  race.give(rival_captain + 7, :push)
  for id in 0..6 { race.give(id, :guard) }
  while not race.is_over() {
    race.give(carrier, :fetch)
    ride_and_check(edit race)
  }
}

// Time trials.

test "in a team trial, a guard waits for his leader, and tows him to the finish" {
  order = each(Order.push, Order.mark, Order.sit)
  var alone = race_over([(15, flat)], :team_trial)
  alone.line_up()
  alone.give(captain, order)
  alone.racers[captain].clock_ms = 60_000
  var race = copy alone
  race.give(engine, :guard)
  while not race.is_over() {
    alone.ride_furlong()
    race.ride_furlong()
    expect race.groups()[1].sorted() == [captain, engine] and race.groups()[0].size == 5
    expect race.racers[engine].last_move?.place == :front
    expect race.racers[captain].last_move?.shelter != 0
  }

  // A marker leaves all the work to his guard, who alone is no faster than a captain.
  expect race.racers[captain].clock_ms < alone.racers[captain].clock_ms or order == :mark
}

// Two races begin alike for one starter, and his riders get the same orders. All else may differ.
test "in a trial, nothing that another starter has or does changes a rider" (
  is_for_teams: Bool,
  rider: RiderId,
  starts: List<(Outset, Legs)>,
  turns: List<(RiderId, Order, Order, Own?, u8)>,
  road: Road,
) {
  terrain: Terrain = if is_for_teams { :team_trial } else { :solo_trial }
  own = if is_for_teams { roster.members_of(team_of(rider)) } else { [rider] }
  var race = race_over([(12, road)], terrain)
  race.line_up()
  var other = Race { ..race, contenders: own }
  for (start, legs) in starts {
    other.racers[start.id].legs = legs
    other.racers[start.id].clock_ms = start.behind_ms
    race.racers[own[start.id % own.size]].set_out(start)
  }

  for id in own { other.racers[id] = race.racers[id] }
  for (id, order, own_order, marking, furlongs) in turns.first_items(24) {
    if not own.has(id) and is_allowed(order, race.start()) { other.give(id, order) }
    if is_allowed(own_order, race.start()) {
      race.give(own[id % own.size], own_order)
      other.give(own[id % own.size], own_order)
    }

    if marking is some(marker) {
      other.give(marker, :mark)
      if own.has(marker) { race.give(marker, :mark) }
    }

    for _ in 0..furlongs % 5 {
      race.ride_furlong()
      other.ride_furlong()
      expect own.all(mate => race.racers[mate] == other.racers[mate])
    }
  }
}

test "a team rides the same trial whether its rivals push or ease" {
  var pushed = race_over([(8, flat), (2, steep), (2, Road { grade: -80 }), (6, flat)], :team_trial)
  pushed.give_all(everyone(), :push)
  var eased = copy pushed
  eased.give_all(everyone()[7..], :ease)
  while not pushed.is_over() {
    pushed.ride_furlong()
    eased.ride_furlong()
    expect pushed.racers[..7] == eased.racers[..7]
  }

  expect pushed.racers[rival_captain].clock_ms < eased.racers[rival_captain].clock_ms
}

test "two single riders who are alike keep level, unsheltered, at the pace of a rider who leads" {
  parts = [(9, Road { wind: :head }), (2, steep), (2, Road { grade: -80 }), (7, flat)]
  var trial = race_over(parts, :solo_trial), stage = race_over(parts)
  trial.racers[engine + 1] = trial.racers[engine]
  stage.racers[engine].clock_ms = 3_600_000
  stage.give(engine, :lead)
  while not trial.is_over() {
    trial.ride_furlong()
    stage.ride_furlong()
    expect trial.racers[engine].order == :sit and trial.racers[engine] == trial.racers[engine + 1]
    expect trial.racers.all(racer => racer.last_move?.shelter == 0)
    expect trial.racers[engine].clock_ms == stage.racers[engine].clock_ms - 3_600_000
  }
}

test "in a team trial, a marker chases only if he's behind his own team's first group" {
  team = roster.members_of(each(0, 3, 7))
  var race = race_over([(1, flat)], :team_trial)
  race.leave_behind(team)
  race.give_all(team, :mark)
  race.racers[team[5]].clock_ms += 10_000
  race.racers[team[6]].clock_ms += 10_000
  expect race.are_behind_favorites(race.groups()).count(is_behind => is_behind) == 1

  var pushing = copy race
  pushing.give_all(team[..5], :sit)
  pushing.give_all(team[5..], :push)
  expect race.plan_furlong() == pushing.plan_furlong()
}

test "in a trial, a marker rides the same wherever a rival is, and chases if dropped or alone" {
  (terrain, dropped, chases) = each(
    (Terrain.team_trial, 0, false),
    (Terrain.team_trial, 2, true),
    (Terrain.team_trial, 1, true),
    (Terrain.solo_trial, 0, true),
  )

  var race = race_under_way(flat, terrain)
  race.leave_behind(own_team[..dropped])
  race.racers[rival_captain].clock_ms = each(0, 60_000, 900_000)
  race.give(rival_captain, each(Order.push, Order.attack))
  race.give(captain, :mark)
  expect race.chases(captain) == chases
}

test "a team is slower with tired helpers, though its captain is as fresh" {
  times = [10, 40].map(percent => {
    var race = race_over([(18, flat)], :team_trial)
    for id in own_team {
      tire(edit race.racers[id].legs, if id == captain { 10 } else { percent })
    }

    race.give_all(own_team, :push)
    ride(edit race, 18)
    race.clocks()[..7].sorted()[3]
  })

  expect times[0] + 10_000 < times[1]
}
