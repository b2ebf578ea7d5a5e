import ./fixtures { flat, race_over, ride, riders, steep }
import ./race { put_at }
import ./road { Road }
import ./roster { Rider }
import ./route { Terrain }

test "a bunch shares one time, and a sprinter wins it" (seed: Int) {
  var race = race_over([(2, flat)]), rng = random.new(seed)
  ride(edit race, 2)
  result = judge(race, edit rng)
  expect Set.of(result.seconds).size == 1
  expect riders()[result.placed[0]].role is :sprinter | :all_rounder
}

test "a stage time is the time that it took to ride, in whole seconds" {
  var race = race_over([(3, steep)]), rng = random.new(1), ridden_ms = 0
  race.give(0, :attack)
  while not race.is_over() {
    race.ride_furlong()
    ridden_ms += race.racers[0].last_move?.pace else panic("he has just moved")
  }

  result = judge(race, edit rng)
  expect result.placed[0] == 0 and result.seconds[0] == ridden_ms / 1000
}

test "everyone is placed once, and never ahead of a rider with a better time" {
  var race = race_over([(6, steep)]), rng = random.new(1)
  race.give(1, :push)
  ride(edit race, 6)
  result = judge(race, edit rng)
  expect result.placed.sorted() == roster.everyone()
  expect result.placed.map(id => result.seconds[id]).is_sorted()
  expect result.seconds[6] > result.seconds[0] + 60
  expect result.place_of(result.placed[0]) == 1
}

test "a group that's strung out at the line still shares its first rider's time" {
  var race = race_over([(4, steep)]), rng = random.new(1)
  race.give(1, :push)
  ride(edit race, 4)
  result = judge(race, edit rng)
  clocks = race.clocks()
  expect race.groups().any(group => group.any(id => clocks[id] > clocks[group[0]] + 1_000))
  for group in race.groups() {
    expect group.all(id => result.seconds[id] == clocks[group[0]] / 1000)
  }
}

test "a lead-out helps a sprinter, and a rider who's easing doesn't sprint" {
  var race = race_over([(1, flat)])
  ride(edit race, 1)
  bunch = race.groups()[0]
  unaided = sprint_score(race, bunch, 6, luck: 0)
  race.give(4, :push)
  expect sprint_score(race, bunch, 6, luck: 0) > unaided
  expect sprint_score(race, bunch.filter(id => id != 4), 6, luck: 0) == unaided

  var rng = random.new(1)
  race.give(6, :ease)
  expect judge(race, edit rng).place_of(6) == 56
}

fn race_ridden_by(field: [Rider], miles: Int, road: Road) -> Race {
  var race = Race(race_over([(miles, road)]).stage, field, roster.captains())
  ride(edit race, miles)
  race
}

// The riders in the order of their places, and together where they were in a dead heat. A sprint
// begins by drawing each rider's luck, so the same seed gives that again here.
fn heats(race: Race, seed: Int) -> List<List<RiderId>> {
  var rng = random.new(seed), again = random.new(seed)
  on_road = race.groups()
  marks = everyone().map(id => {
    place = groups.find(on_road, id)
    (place, -sprint_score(race, on_road[place], id, again.below(20)))
  })

  placed = judge(race, edit rng).placed
  expect placed.map(id => marks[id]).is_sorted()
  placed.chunks_by(id => marks[id]).map(heat => copy heat)
}

test "of two riders who are alike, the first team's and the last's share the dead heats" {
  var field = riders(), winners = List<RiderId>()
  field[55] = field[6]
  race = race_ridden_by(field, 1, flat)
  for seed in 0..2_000 {
    heat = heats(race, seed).first_where(heat => heat.has(6) and heat.has(55)) else continue
    expect heats(race, seed).has(heat)
    winners.push(heat.filter(id => id is 6 | 55)[0])
  }

  expect winners.size >= 50
  expect winners.size <= 3 * winners.count(id => id == 6) <= 2 * winners.size
}

// Alike riders tie often, and for every place. The hill makes two groups of them.
test "in dead heats for any place, no rider is favored, and nor is any order of three" {
  climber = riders()[1]
  field = everyone().map(id => Rider { ..climber, weight: if id % 2 == 0 { 60 } else { 90 } })
  race = race_ridden_by(field, 3, steep)
  expect race.groups().size == 2

  var won = List.filled(field_size, 0), lost = List.filled(field_size, 0)
  var orders = Map<List<Int>, Int>()
  for seed in 0..600 {
    for heat in heats(race, seed) {
      for at, id in heat {
        won[id] += heat.size - 1 - at
        lost[id] += at
      }

      if heat.size == 3 {
        orders.increment(heat.map(id => heat.count(other => other < id)))
      }
    }
  }

  expect everyone().all(id => 0 < won[id] <= 2 * lost[id] and lost[id] <= 2 * won[id])
  trios = orders.values().sum()
  expect orders.size == 6 and orders.all((_, times) => trios <= 9 * times <= 2 * trios)
}

// The first riders finish in these times, and everyone else takes an hour.
fn trial_result(terrain: Terrain, clocks: [Size], seed: Int) -> StageResult {
  var race = race_over([(1, flat)], terrain), rng = random.new(seed)
  put_at(edit race, 1, clocks + List.filled(field_size - clocks.size, 3_600_000))
  judge(race, edit rng)
}

test "a team's time is its fourth rider's, and a later group has its own" (seed: Int) {
  // These are 38:10.2, 38:11.0, 38:20.9, 38:21.4, 38:24.0, 38:40.7 and 38:42.0.
  team: List<Size> = [2_290_200, 2_291_000, 2_300_900, 2_301_400, 2_304_000, 2_320_700, 2_322_000]
  result = trial_result(:team_trial, team + List.filled(7, 2_301_100), seed)
  expect result.seconds[..7] == [2_301, 2_301, 2_301, 2_301, 2_301, 2_320, 2_320]
  expect result.seconds[7..14].all(seconds => seconds == 2_301)
  expect result.placed[..7].sorted() == roster.members_of(1)
  expect result.placed[7..14] == roster.members_of(0)
}

test "five who finish together get the team's time, and a leader and his guard get their own" {
  var race = race_over([(15, flat)], :team_trial), rng = random.new(1)
  race.line_up()
  put_at(edit race, 0, [60_000])
  race.give(4, :guard)
  ride(edit race, 15)
  seconds = judge(race, edit rng).seconds
  clocks = race.clocks()
  five = [1, 2, 3, 5, 6]
  expect five.all(id => seconds[id] == five.map(mate => clocks[mate]).sorted()[3] / 1000)
  expect seconds[0] == min(clocks[0], clocks[4]) / 1000 and seconds[4] == seconds[0]
  expect seconds[0] > seconds[1]
}

test "a single rider gets his own time, and there's no sprint" (seed: Int) {
  var clocks = List.filled(7, Size(3_600_000))
  clocks[1] = 2_467_200  // a climber, in 41:07.2
  clocks[6] = 2_467_900  // a sprinter
  clocks[4] = 2_469_000  // an engine
  result = trial_result(:solo_trial, clocks, seed)
  expect result.placed[..3] == [1, 6, 4]
  expect result.placed[..3].map(id => result.seconds[id]) == [2_467, 2_467, 2_469]
}

test "a dead heat in a trial is drawn for, and any rider may win it" {
  terrain = each(Terrain.team_trial, Terrain.solo_trial)
  var wins = List.filled(field_size, 0)
  for seed in 0..1_120 { wins[trial_result(terrain, [], seed).placed[0]] += 1 }
  expect wins.all(count => 5 <= count <= 40)
}

// This walks down one team's clocks as they cross the line.
fn plain_team_times(clocks: [Size]) -> List<Size> {
  line = clocks.sorted()
  var times = Map<Size, Size>(), time = line[3]
  for at, clock in line {
    if at > 3 and clock - line[at - 1] > 3_000 { time = clock }
    times[clock] = time
  }

  clocks.map(clock => times.get(clock) else panic("he has crossed the line"))
}

test "a trial's times and places agree with a plain reckoning" (
  tenths: [u8; field_size],
  seed: Int,
) {
  clocks = tenths.map(count => Size(2_000_000 + Int(count) * 100))
  terrain = each(Terrain.team_trial, Terrain.solo_trial)
  times = if terrain == :solo_trial {
    copy clocks
  } else {
    clocks.chunks(7).list().flat_map(team => plain_team_times(team))
  }

  result = trial_result(terrain, clocks, seed)
  expect result.seconds == times.map(ms => ms / 1000)
  expect result.placed.sorted() == everyone()
  expect result.placed.map(id => (times[id], clocks[id])).is_sorted()
}
