// Turns the end of a race into a stage result.
import random { Rng }
import ./race { Race }
import ./roster { RiderId, field_size, team_of }

pub data StageResult {
  placed: List<RiderId>,  // from the winner down
  seconds: List<Size>,    // by id
}

// A sprint goes to a fast rider with burst in hand, fresh legs, a lead-out, a head start and luck.
fn sprint_score(race: Race, group: [RiderId], id: RiderId, luck: Int) -> Int {
  racer = race.racers[id]
  speed = racer.kick * (100 + racer.legs.burst_percent()) / 200 * racer.legs.threshold_watts()
    / racer.legs.fresh_watts
  has_lead_out = group.any(other => {
    other != id and team_of(other) == team_of(id) and race.racers[other].order == :push
  })

  hanging_back = if racer.order == :ease { 100 } else { 0 }
  behind = (racer.clock_ms - race.racers[group[0]].clock_ms) / 50
  speed + luck + (if has_lead_out { 8 } else { 0 }) - hanging_back - behind
}

// As in real racing, a whole group gets the time of its first rider, in whole seconds.
pub fn judge(race: Race, edit rng: Rng) -> StageResult {
  require race.is_over()

  luck = List.filled_by(field_size, _ => rng.below(20))
  var result = StageResult { placed: [], seconds: List.filled(field_size, 0) }
  for group in race.groups() {
    result.placed += group.sorted_by(id => -sprint_score(race, group, id, luck[id]))
    for id in group { result.seconds[id] = race.racers[group[0]].clock_ms / 1000 }
  }

  result
}

pub fn StageResult.place_of(self, id: RiderId) -> Int {
  1 + (@placed.find(id) else panic("every rider finishes"))
}
