// The words that the claims on a pack use. None of this runs, and it's kept apart from the code
// that it judges.
part of pack

spec fn are_among(riders: [Int], pack: [Member]) -> Bool {
  every at in riders { 0 <= at < pack.size }
}

spec fn holds_own_pace(pack: [Member], road: Road, rotation: Rotation) -> Bool {
  rotation.crew.size > 0 and every at in rotation.crew {
    0 <= at < pack.size
      and pack[at].will_ride(road, rotation.pace, open_shelter(pack, road, rotation.crew, at))
  }
}

// A hungry rider may hold back only his own guards, whether he does it himself or through a guard.
spec fn may_hold_back(pack: [Member], other: Member, member: Member) -> Bool {
  (not other.legs.is_hungry() or member.guards(other)) and every leader in pack {
    if other.guards(leader) and leader.legs.is_hungry() { member.guards(leader) }
  }
}

// Whether one of the crew who may hold this member back is behind him on the road.
spec fn has_crew_to_wait_for(pack: [Member], crew: [Int], member: Member) -> Bool {
  any other in 0..pack.size {
    crew.has(other)
      and may_hold_back(pack, pack[other], member)
      and pack[other].clock_ms > member.clock_ms
  }
}

// Whether a rider who may hold this member back would roll along no faster than this pace.
spec fn is_no_hungry_pace(pack: [Member], road: Road, member: Member, pace: Pace) -> Bool {
  any other in 0..pack.size {
    may_hold_back(pack, pack[other], member) and pace <= idle_pace(pack, road, other)
  }
}

// Whether `other` is set to give cover and isn't dropped, and the member at `at` is his leader.
pub spec fn stays_to_cover(pack: [Member], moves: [Move], other: Int, at: Int) -> Bool {
  0 <= at < pack.size
    and 0 <= other < pack.size
    and other < moves.size
    and pack[other].job == :cover
    and moves[other].place != :dropped
    and pack[at].is_leader
    and pack[at].team == pack[other].team
}

// Beyond the pack's own shelter, a leader who's sitting in or easing has the cover of just those
// guards of his who stay, and nobody else has any.
spec fn shelter_due(pack: [Member], road: Road, crew: [Int], moves: [Move], at: Int) -> Int {
  if at < 0 or at >= pack.size { return 0 }

  open = open_shelter(pack, road, crew, at)
  guards = positions(pack).count(other => stays_to_cover(pack, moves, other, at))
  takes_cover = open > 0 and pack[at].job is :wheels | :ease
  if takes_cover { open + cover(guards, is_in_gutter(pack, road)) } else { open }
}

pub spec fn is_paid_for(member: Member, road: Road, move: Move) -> Bool {
  move.work == road.work(member.weight, move.pace, move.shelter)
    and member.legs.can_spend(move.work, move.pace)
}

// How a member fares against a rider who starts the furlong at `clock_ms`, and rides it at `pace`.
// If he stays, he loses no time to that rider, except to drift back to him from at most three
// seconds ahead. If he's dropped, he loses time and shelter, and he's either easing or unable to
// ride that pace alone.
spec fn keeps_up_or_drops(
  member: Member,
  road: Road,
  move: Move,
  clock_ms: Int,
  pace: Pace,
) -> Bool {
  if move.place == :dropped {
    move.pace > pace
      and move.shelter == 0
      and (member.job == :ease
        or not member.legs.can_spend(road.work(member.weight, pace, 0), pace))
  } else {
    move.pace <= pace
      or (member.clock_ms + move.pace <= clock_ms + pace and clock_ms <= member.clock_ms + 3_000)
  }
}

pub spec fn is_pacesetter(pack: [Member], road: Road, moves: [Move], setter: Int) -> Bool {
  moves.size == pack.size
    and 0 <= setter < pack.size
    and moves[setter].place == :front
    and every at, move in moves {
      keeps_up_or_drops(pack[at], road, move, pack[setter].clock_ms, moves[setter].pace)
    }
}
