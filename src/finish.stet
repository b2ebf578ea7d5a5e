// Turns the end of a race into a stage result.
import random { Rng }
import ./groups { Clocks, Start, are_together, group_is_those_together, unbroken_is_sorted }
import ./race { Race }
import ./roster { RiderId, everyone, field_size, team_of }

pub const counting_rider = 4  // A team's time is that of its fourth rider.

pub data StageResult {
  placed: List<RiderId>,  // from the winner down
  seconds: List<Size>,    // by id
}

// A sprint goes to a fast rider with burst in hand, fresh legs, a lead-out, a head start and luck.
fn sprint_score(race: Race, group: [RiderId], id: RiderId, luck: Int) -> Int {
  racer = race.racers[id]
  speed = racer.kick * (100 + racer.legs.burst_percent()) / 200 * racer.legs.threshold_watts()
    / racer.legs.fresh_watts
  has_lead_out = group.any(other => {
    other != id and team_of(other) == team_of(id) and race.racers[other].order == :push
  })

  hanging_back = if racer.order == :ease { 100 } else { 0 }
  behind = (racer.clock_ms - race.racers[group[0]].clock_ms) / 50
  speed + luck + (if has_lead_out { 8 } else { 0 }) - hanging_back - behind
}

spec fn is_first_in_group_of(clocks: Clocks, start: Start, id: RiderId, first: RiderId) -> Bool {
  are_together(clocks, start, id, first) and every other: RiderId {
    if are_together(clocks, start, id, other) { clocks[first] <= clocks[other] }
  }
}

spec fn teammates_in_by(clocks: Clocks, id: RiderId, ms: Int) -> Int {
  range_list(0, 7).count(at => clocks[team_of(id) * 7 + at] <= ms)
}

spec fn is_fourth_in_team_of(clocks: Clocks, id: RiderId, fourth: RiderId) -> Bool {
  team_of(fourth) == team_of(id)
    and teammates_in_by(clocks, id, clocks[fourth] - 1) < 4
    and teammates_in_by(clocks, id, clocks[fourth]) >= 4
}

// Whether a rider gets the time on the clock of `timed`. That's the first of his group, or in a
// team trial his team's fourth, if he isn't in a later group. A single rider gets his own.
spec fn is_timed_by(clocks: Clocks, start: Start, id: RiderId, timed: RiderId) -> Bool {
  match start {
    :mass => is_first_in_group_of(clocks, start, id, timed)
    :singles => timed == id
    :teams => any fourth: RiderId {
      is_fourth_in_team_of(clocks, id, fourth)
        and if clocks[id] <= clocks[fourth] or are_together(clocks, start, id, fourth) {
          timed == fourth
        } else {
          is_first_in_group_of(clocks, start, id, timed)
        }
    }
  }
}

pub spec fn is_time_of(clocks: Clocks, start: Start, id: RiderId, seconds: Int) -> Bool {
  any timed: RiderId {
    is_timed_by(clocks, start, id, timed) and seconds == clocks[timed] / 1000
  }
}

spec fn is_in_order_of_groups(clocks: Clocks, placed: [RiderId]) -> Bool {
  every later in 0..placed.size {
    every earlier in 0..later {
      clocks[placed[earlier]] < clocks[placed[later]]
        or are_together(clocks, :mass, placed[earlier], placed[later])
    }
  }
}

spec fn is_in_order_of_times(clocks: Clocks, start: Start, placed: [RiderId]) -> Bool {
  every at in 1..placed.size {
    (ahead, behind) = (placed[at - 1], placed[at])
    any a: RiderId {
      is_timed_by(clocks, start, ahead, a) and any b: RiderId {
        is_timed_by(clocks, start, behind, b)
          and (clocks[a], clocks[ahead]) <= (clocks[b], clocks[behind])
      }
    }
  }
}

// A dead heat goes to the lower lot. No two are the same, so the order of the list never counts.
fn draw_lots(edit rng: Rng) -> List<RiderId> {
  var lots = everyone()
  rng.shuffle(edit lots)
  lots
}

// As in real racing, a whole group gets the time of its first rider, in whole seconds.
fn judge_road_stage(race: Race, edit rng: Rng) -> StageResult {
  proved require not race.stage.is_trial()
  claim result.seconds.size == field_size
  claim every id: RiderId {
    is_time_of(race.clocks(), race.start(), id, result.seconds[id])
  }

  claim is_permutation(result.placed, everyone())

  // Nobody is placed ahead of a rider from an earlier group.
  claim is_in_order_of_groups(race.clocks(), result.placed)

  luck = List.filled_by(field_size, _ => rng.below(20))
  lots = draw_lots(edit rng)

  on_road = race.groups()
  var result = StageResult { placed: [], seconds: List.filled(field_size, 0) }
  for place, group in on_road {
    invariant is_permutation(result.placed, on_road[..place].flat_map(each => each))
    invariant is_in_order_of_groups(race.clocks(), result.placed)
    invariant every id in result.placed {
      every behind in place..on_road.size {
        every other in on_road[behind] { race.clocks()[id] < race.clocks()[other] }
      }
    }

    invariant every earlier in on_road[..place] {
      every id in earlier {
        is_time_of(race.clocks(), race.start(), id, result.seconds[id])
      }
    }

    prove every id in group {
      every other in group { are_together(race.clocks(), race.start(), id, other) }
    } by {
      group_is_those_together(on_road, race.clocks(), race.start(), place, id)
    }

    result.placed += group.sorted_by(id => (-sprint_score(race, group, id, luck[id]), lots[id]))
    seconds = race.racers[group[0]].clock_ms / 1000
    prove every at in 0..group.size { race.clocks()[group[0]] <= race.clocks()[group[at]] } by {
      // A group is listed from its front.
      unbroken_is_sorted(group, race.clocks(), race.start(), 0, at)
    }

    prove every id in group { is_time_of(race.clocks(), race.start(), id, seconds) } by {
      group_is_those_together(on_road, race.clocks(), race.start(), place, id)
    }

    spec before = result.seconds
    for at, id in group {
      invariant every other: RiderId {
        result.seconds[other] == if group[..at].has(other) { seconds } else { before[other] }
      }

      result.seconds[id] = seconds
    }
  }

  result
}

// The time of a team's fourth rider so far.
fn team_ms(clocks: Clocks, id: RiderId) -> Size {
  claim any fourth: RiderId {
    is_fourth_in_team_of(clocks, id, fourth) and result == clocks[fourth]
  }

  times = roster.members_of(team_of(id)).map(mate => clocks[mate])
  spec unsorted = times
  line = times.sorted()
  ms = line[counting_rider - 1]
  prove line.size == 7 and unsorted.size == 7
  prove line.count(time => time <= ms) >= 4 and line.count(time => time <= ms - 1) < 4
  prove unsorted.count(time => time <= ms) >= 4 and unsorted.count(time => time <= ms - 1) < 4
  prove teammates_in_by(clocks, id, ms) >= 4 and teammates_in_by(clocks, id, ms - 1) < 4
  prove unsorted.has(ms)
  ms
}

// The time so far of a rider's starter in a time trial, which is his team's or else his own.
pub fn starter_ms(race: Race, id: RiderId) -> Size {
  if race.start() == :teams { team_ms(race.clocks(), id) } else { race.racers[id].clock_ms }
}

// A rider's time in a trial, before rounding. It's his starter's, unless his group came in later.
fn trial_ms(race: Race, id: RiderId) -> Size {
  proved require race.stage.is_trial()
  claim any timed: RiderId {
    is_timed_by(race.clocks(), race.start(), id, timed) and result == race.clocks()[timed]
  }

  on_road = race.groups()
  place = groups.find(on_road, id)
  first = on_road[place][0]
  proof group_is_those_together(on_road, race.clocks(), race.start(), place, id)
  prove is_first_in_group_of(race.clocks(), race.start(), id, first)

  max(starter_ms(race, id), race.racers[first].clock_ms)
}

// There's no sprint against the clock.
fn judge_trial(race: Race, edit rng: Rng) -> StageResult {
  proved require race.stage.is_trial()
  claim result.seconds.size == field_size
  claim every id: RiderId {
    is_time_of(race.clocks(), race.start(), id, result.seconds[id])
  }

  claim is_permutation(result.placed, everyone())
  claim is_in_order_of_times(race.clocks(), race.start(), result.placed)

  lots = draw_lots(edit rng)
  times = everyone().map(id => trial_ms(race, id))
  StageResult {
    placed: everyone().sorted_by(id => (times[id], race.racers[id].clock_ms, lots[id])),
    seconds: times.map(ms => ms / 1000),
  }
}

pub fn judge(race: Race, edit rng: Rng) -> StageResult {
  require race.is_over()
  claim result.seconds.size == field_size
  claim every id: RiderId {
    is_time_of(race.clocks(), race.start(), id, result.seconds[id])
  }

  claim is_permutation(result.placed, everyone())

  // On a road stage, nobody is placed ahead of a rider from an earlier group.
  claim race.stage.is_trial() or is_in_order_of_groups(race.clocks(), result.placed)

  // In a trial, places go by the times before rounding, and then by each rider's own clock.
  claim if race.stage.is_trial() {
    is_in_order_of_times(race.clocks(), race.start(), result.placed)
  }

  // In a team trial, nobody gets a better time than his team's: four of them were in by then.
  claim every id: RiderId {
    if race.start() == :teams {
      teammates_in_by(race.clocks(), id, result.seconds[id] * 1000 + 999) >= 4
    }
  }

  if race.stage.is_trial() { judge_trial(race, edit rng) } else { judge_road_stage(race, edit rng) }
}

pub fn StageResult.place_of(self, id: RiderId) -> Int {
  1 + (@placed.find(id) else panic("every rider finishes"))
}

// The first rider of each team, from the winner down. In a team trial, he has his team's time.
pub fn StageResult.first_of_each_team(self) -> List<RiderId> {
  @placed.filter(id => @placed.first_where(other => team_of(other) == team_of(id)) == id)
}
