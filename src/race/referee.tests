// A slow model of the rules of the road. It's kept apart from the code that it judges, and from the
// spec functions, so that one slip can't change them all.
import ../pack { Move }
import ../race { Race, Racer }
import ../road { Road }
import ../roster { everyone }
import ../route { Terrain }

// Rides one furlong, and checks every rider's move and energy. The groups are worked out afresh.
pub fn ride_and_check(edit race: Race) {
  before = copy race
  race.ride_furlong()

  clocks = before.racers.map(racer => racer.clock_ms)
  waited = group_numbers(clocks, before.stage.terrain)
  starts = everyone().map(id => {
    leader = before.leaders[id / 7]
    clocks[
      if before.racers[id].order == :guard and waited[id] < waited[leader] { leader } else { id }
    ]
  })

  moves = race.racers.map(racer => racer.last_move else panic("he has just moved"))
  expect race.racers.map(racer => racer.clock_ms)
    == everyone().map(id => starts[id] + moves[id].pace)
  expect_fair_moves(before, group_numbers(starts, before.stage.terrain), moves)
  for id in everyone() {
    is_fed = race.deliveries[before.deliveries.size..].any(delivery => delivery.fed.has(id))
    expect_fair_energy(before.racers[id], race.racers[id], moves[id], before.road(), is_fed)
  }
}

// A group ends at a rider who has nobody of the same starter within three seconds behind him.
fn group_numbers(clocks: [Size], terrain: Terrain) -> List<Size> {
  starter_size = match terrain {
    :flat | :hills | :mountains => 56
    :team_trial => 7
    :solo_trial => 1
  }

  var numbers = List<Size>()
  for starter in clocks.chunks(starter_size) {
    tails = starter.filter(tail => not starter.any(clock => tail < clock <= tail + 3_000))
    first = numbers.size
    numbers += starter.map(clock => Size(first + Set.of(tails.filter(tail => tail < clock)).size))
  }

  numbers
}

fn expect_fair_moves(before: Race, group_of: [Size], moves: [Move]) {
  for id, move in moves {
    others = everyone().filter(other => other != id and group_of[other] == group_of[id])
    if move.shelter > 0 { expect others.any(other => moves[other].place == :front) }
    if move.shelter > 38 {
      expect others.any(other => {
        before.racers[other].order == :guard
          and before.leaders[other / 7] == id
          and moves[other].place != :dropped
      })
    }

    leader = before.leaders[id / 7]
    if before.racers[id].order == :guard and move.place == :front and others.has(leader) {
      expect moves[leader].place != :dropped or before.racers[leader].order is :attack | :mark
    }

    if move.place == :dropped {
      expect move.shelter == 0
      expect others.any(other => moves[other].place == :front and moves[other].pace < move.pace)
    }
  }
}

fn expect_fair_energy(before: Racer, after: Racer, move: Move, road: Road, is_fed: Bool) {
  expect move.work == road.work(before.weight, move.pace, move.shelter)
  expect after.legs.fatigue >= before.legs.fatigue

  above_threshold = move.work - before.legs.threshold_watts() * move.pace / 1000
  expect after.legs.burst <= before.legs.burst - above_threshold

  fuel_left = before.legs.fuel - max(move.work - 190 * move.pace / 1000, 0)
  pocket = if is_fed { 2 } else { before.rations }
  eaten = Int(pocket > 0 and fuel_left <= 450_000)
  expect fuel_left >= 0 and after.legs.fuel == fuel_left + eaten * 250_000
  expect after.rations == pocket - eaten
}
