// Who takes turns in the wind, and how fast they take the pack. `choose_rotation` decides.
part of pack

const largest_rotation = 8

// The members who take turns in the wind, by position, and the pace that they set.
pub data Rotation { crew: List<Int>, pace: Pace }

// Nobody idles up a mountain, so the gentler efforts are raised on a climb.
fn effort_on(road: Road, effort: Int) -> Int {
  if road.grade >= climbing_grade and effort < 100 { effort + 10 } else { effort }
}

// The fastest pace at which a member will stay on a wheel.
fn hanging_on_pace(pack: [Member], road: Road, at: Int) -> Pace {
  require 0 <= at < pack.size
  claim pack[at].will_ride(road, result, wheel_shelter(pack, road, at))

  effort = if pack[at].job == :ease { ease_limit } else { all_out }
  pack[at].best_pace(road, wheel_shelter(pack, road, at), effort)
}

// The fastest pace that a member may set. For a guard, that's one which his leader can follow.
fn pace_limit(pack: [Member], road: Road, at: Int) -> Pace {
  require 0 <= at < pack.size
  claim pack[at].is_guard or result == fastest_ms
  claim every leader in 0..pack.size {
    if pack[at].guards(pack[leader]) { result >= hanging_on_pace(pack, road, leader) }
  }

  var limit: Pace = fastest_ms
  if not pack[at].is_guard { return limit }
  for leader, member in pack {
    if pack[at].guards(member) { limit = max(limit, hanging_on_pace(pack, road, leader)) }
  }

  limit
}

// The pace at which a member would keep the pack rolling, if nobody offered more.
fn idle_pace(pack: [Member], road: Road, at: Int) -> Pace {
  require 0 <= at < pack.size
  claim pack[at].will_ride(road, result, 0) and result >= pace_limit(pack, road, at)

  own = pack[at].best_pace(road, 0, effort_on(road, idle_effort))
  pace = max(own, pace_limit(pack, road, at))
  proof easier_is_welcome(pack[at], road, own, 0, pace, 0)
  pace
}

// The pace that a volunteer would set, with this much shelter from the rest of the crew.
fn offered_pace(pack: [Member], road: Road, at: Int, shelter: Shelter) -> Pace {
  require 0 <= at < pack.size
  claim pack[at].can_ride(road, result, shelter) and result >= pace_limit(pack, road, at)

  member = pack[at]
  extra = if member.job == :attack { member.legs.full_burst / 5 } else { 0 }
  own = member.best_pace(road, shelter, effort_on(road, member.job.effort else idle_effort), extra)
  pace = max(own, pace_limit(pack, road, at))
  proof easier_is_affordable(member, road, own, shelter, pace, shelter)
  pace
}

fn is_slowed_by_hunger(pack: [Member], member: Member) -> Bool {
  member.legs.is_hungry()
    or (member.is_guard and pack.any(leader => member.guards(leader) and leader.legs.is_hungry()))
}

// The riders who may hold back a member who isn't hungry: those whom hunger doesn't slow, and if
// he's a guard, his own leader and any fellow guards who aren't hungry.
fn company_of(pack: [Member], member: Member) -> List<Int> {
  claim are_among(result, pack)
  claim every at in result { may_hold_back(pack, pack[at], member) }
  claim if pack.has(member) and not member.legs.is_hungry() { result.size > 0 }

  positions(pack).filter(at => {
    other = pack[at]
    is_fellow_guard = member.is_guard and other.is_guard and other.team == member.team
    not is_slowed_by_hunger(pack, other)
      or member.guards(other)
      or (is_fellow_guard and not other.legs.is_hungry())
  })
}

// A rider alone has no wheel to follow, so he rides as if he were leading, unless his job asks for
// more.
fn Member.lone_pace(self, road: Road) -> Pace {
  @best_pace(road, 0, effort_on(road, @job.effort else steady_effort))
}

// The stronger half of these riders keep the pack rolling, at a pace that each of them could hold
// alone. Those who are slowed by hunger only count if there's nobody else. A pack of one doesn't
// idle, unless he's easing, or is a guard and so has no leader to ride for.
fn idle_rotation(pack: [Member], road: Road, riders: [Int]) -> Rotation {
  proved require riders.size > 0 and are_among(riders, pack)
  claim result.crew.size > 0
  claim pack.size == 1 or any at in riders { result.pace == idle_pace(pack, road, at) }
  claim every at in result.crew {
    0 <= at < pack.size and pack[at].will_ride(road, result.pace, 0)
  }

  claim every at in result.crew { result.pace >= pace_limit(pack, road, at) }

  if pack is [member] and member.job != :ease and not member.is_guard {
    return Rotation { crew: [0], pace: member.lone_pace(road) }
  }

  var counted = riders.filter(at => not is_slowed_by_hunger(pack, pack[at]))
  if counted.is_empty() { counted = riders }
  offers = counted.map(at => (idle_pace(pack, road, at), at))
  (pace, _) = offers.sorted()[(offers.size - 1) / 2]
  crew = offers.filter(((his, _)) => his <= pace).map(((_, at)) => at)
  prove every at in crew { pack[at].will_ride(road, pace, 0) } by {
    easier_is_welcome(pack[at], road, idle_pace(pack, road, at), 0, pace, 0)
  }

  Rotation { crew, pace }
}

// Those who offer to work, from the strongest down.
fn volunteers_in(pack: [Member], road: Road, riders: [Int]) -> List<Int> {
  claim every at in result { 0 <= at < pack.size and pack[at].job.effort is not none }
  claim result.size < 2 or result[0] != result[1]

  positions(pack)
    .filter(at => pack[at].job.effort is not none and riders.has(at))
    .map(at => (offered_pace(pack, road, at, 0), at))
    .sorted()
    .map(((_, at)) => at)
}

// Of these riders, tries the strongest volunteer alone, then the strongest two, and so on. A
// volunteer who would only slow the others down sits in.
fn rotation_among(pack: [Member], road: Road, riders: [Int]) -> Rotation {
  proved require riders.size > 0 and are_among(riders, pack)
  claim holds_own_pace(pack, road, result)
  claim every at in result.crew { result.pace >= pace_limit(pack, road, at) }
  claim pack.size == 1 or any at in riders { result.pace <= idle_pace(pack, road, at) }

  volunteers = volunteers_in(pack, road, riders)
  var best = idle_rotation(pack, road, riders)
  prove every at in best.crew {
    pack[at].will_ride(road, best.pace, open_shelter(pack, road, best.crew, at))
  }

  spec idle = best.pace
  for size in 1..=min(volunteers.size, largest_rotation) {
    invariant best.pace <= idle

    crew = volunteers[..size]
    shelter = crew_shelter(pack.size, size)
    pace = crew.map(at => offered_pace(pack, road, at, shelter)).max() else panic("an empty crew")
    prove every at in crew {
      pack[at].will_ride(road, pace, open_shelter(pack, road, crew, at))
    } by {
      prove open_shelter(pack, road, crew, at) == shelter
      easier_is_affordable(
        pack[at],
        road,
        offered_pace(pack, road, at, shelter),
        shelter,
        pace,
        shelter,
      )
    }

    if pace <= best.pace { best = Rotation { crew, pace } }
  }

  best
}

// How the pack would go if it were left to the company of a member who isn't hungry.
fn company_rotation(pack: [Member], road: Road, at: Int) -> Rotation {
  proved require 0 <= at < pack.size and not pack[at].legs.is_hungry()
  claim holds_own_pace(pack, road, result)
  claim every other in result.crew { result.pace >= pace_limit(pack, road, other) }
  claim pack.size == 1 or is_no_hungry_pace(pack, road, pack[at], result.pace)

  rotation_among(pack, road, company_of(pack, pack[at]))
}

// Hungry riders and their guards have a say in the pace only if that makes it no slower.
pub fn choose_rotation(pack: [Member], road: Road) -> Rotation {
  require pack.size > 0
  claim holds_own_pace(pack, road, result)
  claim every at in result.crew { result.pace >= pace_limit(pack, road, at) }
  claim every member in pack {
    pack.size == 1 or member.legs.is_hungry() or is_no_hungry_pace(pack, road, member, result.pace)
  }

  var best = rotation_among(pack, road, positions(pack))
  if not pack.any(member => member.legs.is_hungry()) { return best }

  // All those whom hunger doesn't slow have the same company, so one speaks for them.
  spokesman = pack.find_where(member => not is_slowed_by_hunger(pack, member))
  for at, member in pack {
    if at == spokesman or (is_slowed_by_hunger(pack, member) and not member.legs.is_hungry()) {
      his = company_rotation(pack, road, at)
      if his.pace < best.pace { best = his }
    }
  }

  best
}
