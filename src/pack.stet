// How riders who are together cover one furlong: who works, how fast they go, who is sheltered, and
// who is dropped. This module sees one pack at a time, so nobody outside it can give any shelter.
//
// pack/pace sets the pace, and pack/shelter says what each rider is spared. This file turns those
// into a move for each of them.
part pack/pace, pack/shelter, pack/rules, proofs/pack

import ./groups { contact_ms }
import ./legs { Legs }
import ./road {
  Joules, Kilograms, Pace, Road, Shelter, climbing_grade, easier_costs_less, fastest_ms, slowest_ms,
}

// `effort` is the percentage of his threshold that a rider offers, if he offers to work at all.
pub table Job | effort: Int? {
  wheels      | none
  ease        | none
  cover       | none  // for his leader
  fetch       | none
  tempo       | steady_effort
  push        | 104
  attack      | 100  // and a fifth of a full burst for each furlong
}

const steady_effort = 84  // for a rider who leads, or has no wheel to follow
const idle_effort = 68    // when nobody offers more
const ease_limit = 88     // A rider who's easing lets the pack go rather than work harder.
const all_out = 200       // as hard as his burst allows

// A guard is any rider who has orders to guard his leader. Giving cover is only one of the jobs
// that those can come to, since he may have to chase, ease or sit in instead.
pub data Member {
  weight: Kilograms,
  legs: Legs,
  job: Job = :wheels,
  clock_ms: Size = 0,  // when he starts this furlong
  team: Int = 0,
  is_leader: Bool = false,
  is_guard: Bool = false,
}

pub type Place = front | wheels | dropped
pub data Move { place: Place, pace: Pace, shelter: Shelter, work: Joules }

fn positions(pack: [Member]) -> List<Int> { List.filled_by(pack.size, at => at) }

pub fn Member.guards(self, other: Member) -> Bool {
  @is_guard and other.is_leader and other.team == @team
}

fn Member.can_ride(self, road: Road, pace: Pace, shelter: Shelter) -> Bool {
  @legs.can_spend(road.work(@weight, pace, shelter), pace)
}

// He can afford the pace, and if he's easing, it isn't too hard for him.
fn Member.will_ride(self, road: Road, pace: Pace, shelter: Shelter) -> Bool {
  is_too_hard = @job == :ease
    and road.work(@weight, pace, shelter) > @legs.steady_joules(pace) * ease_limit / 100
  not is_too_hard and @can_ride(road, pace, shelter)
}

// Finds his fastest pace within his energy, an effort, and some joules on top of that effort.
fn Member.best_pace(self, road: Road, shelter: Shelter, effort: Int, extra: Int = 0) -> Pace {
  require 0 <= effort <= 200 and 0 <= extra <= 100_000
  claim @can_ride(road, result, shelter)
  claim result == slowest_ms
    or road.work(@weight, result, shelter) <= @legs.steady_joules(result) * effort / 100 + extra

  var too_fast: Size = fastest_ms - 1
  var best: Pace = slowest_ms
  while best - too_fast > 1 {
    // He can always afford the slow end of the range.
    invariant fastest_ms - 1 <= too_fast < best and @can_ride(road, best, shelter)

    pace: Pace = (too_fast + best) / 2
    work = road.work(@weight, pace, shelter)
    if work <= @legs.steady_joules(pace) * effort / 100 + extra and @legs.can_spend(work, pace) {
      best = pace
    } else {
      too_fast = pace
    }
  }

  best
}

// The crew may be strung out, and the pack needs one clock to gather on. It's the middle one, so
// that one worker at either end of the line neither hurries the rest nor holds them up. Unlike an
// average, it's also a real rider's, and he's the pacesetter.
fn middle_clock_ms(pack: [Member], crew: [Int]) -> Size {
  proved require crew.size > 0 and are_among(crew, pack)
  claim any at in crew { pack[at].clock_ms == result }

  clocks = crew.map(at => pack[at].clock_ms).sorted()
  clocks[clocks.size / 2]
}

// A rider who's off the crew's wheels closes up, and one who's just ahead of them drifts back. One
// who's further ahead doesn't wait, so they have to ride up to him.
fn closing_pace(pace: Pace, behind_ms: Int) -> Pace {
  if behind_ms < -contact_ms { return pace }
  (pace - min(behind_ms, pace / 25)).clamp(fastest_ms, slowest_ms)
}

// The slowest that a member will go to drift back to the crew. If he isn't hungry, and he'd only be
// waiting for riders outside his company, he rides on at its pace until they reach him.
fn drift_limit(pack: [Member], road: Road, crew: [Int], crew_clock_ms: Size, at: Int) -> Pace {
  proved require 0 <= at < pack.size
  claim if pack.size > 1 and not pack[at].legs.is_hungry() and pack[at].clock_ms < crew_clock_ms {
    is_no_hungry_pace(pack, road, pack[at], result) or has_crew_to_wait_for(pack, crew, pack[at])
  }

  member = pack[at]
  if member.legs.is_hungry() or member.clock_ms >= crew_clock_ms { return slowest_ms }

  awaited = company_of(pack, member).filter(other => pack[other].clock_ms >= crew_clock_ms)
  if awaited.any(other => crew.has(other)) {
    slowest_ms
  } else {
    company_rotation(pack, road, at).pace
  }
}

// A member stays with the pack if he'll ride its pace in his shelter, and otherwise drops back.
fn plan_move(pack: [Member], road: Road, rotation: Rotation, crew_clock_ms: Size, at: Int) -> Move {
  require 0 <= at < pack.size
  claim is_paid_for(pack[at], road, result)
  claim if result.shelter > 0 { rotation.crew.any(other => other != at) }
  claim (result.place == :front) == (result.place != :dropped and rotation.crew.has(at))
  claim keeps_up_or_drops(pack[at], road, result, crew_clock_ms, rotation.pace)
  claim if result.place != :dropped and pack[at].clock_ms == crew_clock_ms {
    result.pace == rotation.pace
  }

  claim if pack.size > 1 and not pack[at].legs.is_hungry() and result.place != :dropped {
    result.pace <= rotation.pace
      or is_no_hungry_pace(pack, road, pack[at], result.pace)
      or has_crew_to_wait_for(pack, rotation.crew, pack[at])
  }

  claim result.shelter
    == if result.place == :dropped { 0 } else { shelter_of(pack, road, rotation, at) }
  claim (result.place != :dropped)
    == pack[at].will_ride(road, rotation.pace, shelter_of(pack, road, rotation, at))

  member = pack[at]
  shelter = shelter_of(pack, road, rotation, at)
  if not member.will_ride(road, rotation.pace, shelter) {
    pace = member.best_pace(road, 0, if member.job == :ease { idle_effort } else { all_out })
    proof if pace <= rotation.pace {
      easier_is_welcome(member, road, pace, 0, rotation.pace, shelter)
    }

    return Move { place: :dropped, pace, shelter: 0, work: road.work(member.weight, pace, 0) }
  }

  closing = min(
    closing_pace(rotation.pace, member.clock_ms - crew_clock_ms),
    drift_limit(pack, road, rotation.crew, crew_clock_ms, at),
  )
  pace = if member.will_ride(road, closing, shelter) { closing } else { rotation.pace }
  place: Place = if rotation.crew.has(at) { :front } else { :wheels }
  Move { place, pace, shelter, work: road.work(member.weight, pace, shelter) }
}

// Works out how each member rides the next furlong.
pub fn plan(pack: [Member], road: Road) -> List<Move> {
  require pack.size > 0
  claim result.size == pack.size

  // Each rider is charged the true cost of his move, and has the energy for it.
  claim every at, move in result { is_paid_for(pack[at], road, move) }

  // Shelter comes from another member of this pack, who's taking turns in the wind.
  claim every at, move in result {
    if move.shelter > 0 {
      any other in 0..pack.size { other != at and result[other].place == :front }
    }
  }

  // Those at the front are the crew, and none of the crew is dropped.
  claim every at, move in result {
    (move.place == :front) == choose_rotation(pack, road).crew.has(at)
  }

  // One of them rides at the pack's pace, and everyone either keeps up with him or drops back.
  claim any setter in 0..pack.size {
    is_pacesetter(pack, road, result, setter)
      and result[setter].pace == choose_rotation(pack, road).pace
  }

  // A guard who's at the front never drops his own leader.
  claim every at, move in result {
    every leader in 0..pack.size {
      if move.place == :front and pack[at].guards(pack[leader]) and pack[leader].job != :cover {
        result[leader].place != :dropped
      }
    }
  }

  // A hungry rider never holds back one who isn't hungry, other than his own guards. Nor does such
  // a rider drift back to him.
  claim every at, move in result {
    if pack.size > 1 and not pack[at].legs.is_hungry() and move.place != :dropped {
      is_no_hungry_pace(pack, road, pack[at], move.pace)
        or has_crew_to_wait_for(pack, choose_rotation(pack, road).crew, pack[at])
    }
  }

  // A rider stays just when he'll ride the pace in the shelter that's due to him, and then he has
  // it.
  claim every at, move in result {
    shelter = shelter_due(pack, road, choose_rotation(pack, road).crew, result, at)
    stays = pack[at].will_ride(road, choose_rotation(pack, road).pace, shelter)
    (move.place != :dropped) == stays and move.shelter == if stays { shelter } else { 0 }
  }

  // So nobody has more shelter than the largest bunch gives, unless one of his guards stays.
  claim every at, move in result {
    if move.shelter > 38 {
      any other in 0..pack.size { stays_to_cover(pack, result, other, at) }
    }
  }

  rotation = choose_rotation(pack, road)
  crew_clock_ms = middle_clock_ms(pack, rotation.crew)
  moves = List.filled_by(pack.size, at => plan_move(pack, road, rotation, crew_clock_ms, at))
  proof crew_stays(pack, road, rotation, moves)
  proof towed_leader_stays(pack, road, rotation, moves)
  proof shelter_is_as_due(pack, road, rotation, moves)
  moves
}
