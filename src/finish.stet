// Turns the end of a race into a stage result.
import random { Rng }
import ./groups { Clocks, are_together, group_is_those_together, unbroken_is_sorted }
import ./race { Race }
import ./roster { RiderId, everyone, field_size, team_of }

pub data StageResult {
  placed: List<RiderId>,  // from the winner down
  seconds: List<Size>,    // by id
}

// A sprint goes to a fast rider with burst in hand, fresh legs, a lead-out, a head start and luck.
fn sprint_score(race: Race, group: [RiderId], id: RiderId, luck: Int) -> Int {
  racer = race.racers[id]
  speed = racer.kick * (100 + racer.legs.burst_percent()) / 200 * racer.legs.threshold_watts()
    / racer.legs.fresh_watts
  has_lead_out = group.any(other => {
    other != id and team_of(other) == team_of(id) and race.racers[other].order == :push
  })

  hanging_back = if racer.order == :ease { 100 } else { 0 }
  behind = (racer.clock_ms - race.racers[group[0]].clock_ms) / 50
  speed + luck + (if has_lead_out { 8 } else { 0 }) - hanging_back - behind
}

// Whether this is the time of the first rider in his group, in whole seconds.
pub spec fn is_time_of(clocks: Clocks, id: RiderId, seconds: Int) -> Bool {
  any first: RiderId {
    are_together(clocks, :mass, id, first)
      and seconds == clocks[first] / 1000
      and every other: RiderId {
        if are_together(clocks, :mass, id, other) { clocks[first] <= clocks[other] }
      }
  }
}

spec fn is_in_order_of_groups(clocks: Clocks, placed: [RiderId]) -> Bool {
  every later in 0..placed.size {
    every earlier in 0..later {
      clocks[placed[earlier]] < clocks[placed[later]]
        or are_together(clocks, :mass, placed[earlier], placed[later])
    }
  }
}

// As in real racing, a whole group gets the time of its first rider, in whole seconds.
pub fn judge(race: Race, edit rng: Rng) -> StageResult {
  require race.is_over() and not race.stage.is_trial()
  claim result.seconds.size == field_size
  claim every id: RiderId { is_time_of(race.clocks(), id, result.seconds[id]) }
  claim is_permutation(result.placed, everyone())

  // Nobody is placed ahead of a rider from an earlier group.
  claim is_in_order_of_groups(race.clocks(), result.placed)

  luck = List.filled_by(field_size, _ => rng.below(20))

  // A dead heat goes to the lower lot. No two are the same, so the order of the list never counts.
  var lots = everyone()
  rng.shuffle(edit lots)

  on_road = race.groups()
  var result = StageResult { placed: [], seconds: List.filled(field_size, 0) }
  for place, group in on_road {
    invariant is_permutation(result.placed, on_road[..place].flat_map(each => each))
    invariant is_in_order_of_groups(race.clocks(), result.placed)
    invariant every id in result.placed {
      every behind in place..on_road.size {
        every other in on_road[behind] { race.clocks()[id] < race.clocks()[other] }
      }
    }

    invariant every earlier in on_road[..place] {
      every id in earlier { is_time_of(race.clocks(), id, result.seconds[id]) }
    }

    prove every id in group {
      every other in group { are_together(race.clocks(), race.start(), id, other) }
    } by {
      group_is_those_together(on_road, race.clocks(), race.start(), place, id)
    }

    result.placed += group.sorted_by(id => (-sprint_score(race, group, id, luck[id]), lots[id]))
    seconds = race.racers[group[0]].clock_ms / 1000
    prove every at in 0..group.size { race.clocks()[group[0]] <= race.clocks()[group[at]] } by {
      // A group is listed from its front.
      unbroken_is_sorted(group, race.clocks(), race.start(), 0, at)
    }

    prove every id in group { is_time_of(race.clocks(), id, seconds) } by {
      group_is_those_together(on_road, race.clocks(), race.start(), place, id)
    }

    spec before = result.seconds
    for at, id in group {
      invariant every other: RiderId {
        result.seconds[other] == if group[..at].has(other) { seconds } else { before[other] }
      }

      result.seconds[id] = seconds
    }
  }

  result
}

pub fn StageResult.place_of(self, id: RiderId) -> Int {
  1 + (@placed.find(id) else panic("every rider finishes"))
}
