// Why a rider who can hold one pace can hold an easier one, and how the claims on each member's
// move become claims on the whole pack.
part of pack

// A rider who can afford a pace can afford a slower one, or the same one with more shelter.
proof fn easier_is_affordable(
  member: Member,
  road: Road,
  fast: Pace,
  less: Shelter,
  slow: Pace,
  more: Shelter,
) {
  require fast <= slow and less <= more and member.can_ride(road, fast, less)
  claim member.can_ride(road, slow, more)

  easier_costs_less(road, member.weight, fast, less, slow, more)
}

// A rider who will ride a pace will ride a slower one, or the same one with more shelter.
proof fn easier_is_welcome(
  member: Member,
  road: Road,
  fast: Pace,
  less: Shelter,
  slow: Pace,
  more: Shelter,
) {
  require fast <= slow and less <= more and member.will_ride(road, fast, less)
  claim member.will_ride(road, slow, more)

  easier_costs_less(road, member.weight, fast, less, slow, more)
}

// Each member has a move, and stays just if he'll ride the pace in his shelter.
spec fn stay_if_willing(pack: [Member], road: Road, rotation: Rotation, moves: [Move]) -> Bool {
  moves.size == pack.size and every at in 0..pack.size {
    (moves[at].place != :dropped)
      == pack[at].will_ride(road, rotation.pace, shelter_of(pack, road, rotation, at))
  }
}

proof fn crew_stays(pack: [Member], road: Road, rotation: Rotation, moves: [Move]) {
  require holds_own_pace(pack, road, rotation) and stay_if_willing(pack, road, rotation, moves)
  claim every at in rotation.crew { moves[at].place != :dropped } by {
    easier_is_welcome(
      pack[at],
      road,
      rotation.pace,
      open_shelter(pack, road, rotation.crew, at),
      rotation.pace,
      shelter_of(pack, road, rotation, at),
    )
  }
}

proof fn towed_leader_stays(pack: [Member], road: Road, rotation: Rotation, moves: [Move]) {
  require holds_own_pace(pack, road, rotation) and stay_if_willing(pack, road, rotation, moves)
  claim every leader in 0..pack.size {
    if pack[leader].job != :cover and hanging_on_pace(pack, road, leader) <= rotation.pace {
      moves[leader].place != :dropped
    }
  } by {
    crew_stays(pack, road, rotation, moves)
    if not rotation.crew.has(leader) {
      easier_is_welcome(
        pack[leader],
        road,
        hanging_on_pace(pack, road, leader),
        wheel_shelter(pack, road, leader),
        rotation.pace,
        shelter_of(pack, road, rotation, leader),
      )
    }
  }
}

proof fn shelter_is_as_due(pack: [Member], road: Road, rotation: Rotation, moves: [Move]) {
  require stay_if_willing(pack, road, rotation, moves)
  claim every at in 0..pack.size {
    shelter_of(pack, road, rotation, at) == shelter_due(pack, road, rotation.crew, moves, at)
  } by {
    prove every other in 0..pack.size {
      gives_cover(pack, road, rotation, other, at)
        == (pack[at].job is :wheels | :ease and stays_to_cover(pack, moves, other, at))
    }
  }
}
