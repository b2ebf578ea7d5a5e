// Why a rider who can hold one pace can hold an easier one.
part of pack

// A rider who can afford a pace can afford a slower one, or the same one with more shelter.
proof fn easier_is_affordable(
  member: Member,
  road: Road,
  fast: Pace,
  less: Shelter,
  slow: Pace,
  more: Shelter,
) {
  require fast <= slow and less <= more and member.can_ride(road, fast, less)
  claim member.can_ride(road, slow, more)

  easier_costs_less(road, member.weight, fast, less, slow, more)
}

// A rider who will ride a pace will ride a slower one, or the same one with more shelter.
proof fn easier_is_welcome(
  member: Member,
  road: Road,
  fast: Pace,
  less: Shelter,
  slow: Pace,
  more: Shelter,
) {
  require fast <= slow and less <= more and member.will_ride(road, fast, less)
  claim member.will_ride(road, slow, more)

  easier_costs_less(road, member.weight, fast, less, slow, more)
}
