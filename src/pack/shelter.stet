// How much of the wind each member is spared. The pack itself gives open shelter, and a leader's
// guards add cover to that.
part of pack

const echelon_size = 8  // the riders who fit across the road in a crosswind

table draft(pack_size: Int) -> Shelter {
  2      => 26
  3..=5  => 30
  6..=11 => 34
  else   => 38
}

// Each of the crew is in the wind for his share of the time.
fn crew_shelter(pack_size: Int, crew_size: Int) -> Shelter {
  require crew_size >= 1
  claim if crew_size == 1 { result == 0 }

  draft(pack_size) * (crew_size - 1) / crew_size
}

fn is_in_gutter(pack: [Member], road: Road) -> Bool {
  road.wind == :cross and pack.size > echelon_size
}

// The shelter that a member has on the wheel of another.
fn wheel_shelter(pack: [Member], road: Road, at: Int) -> Shelter {
  require 0 <= at < pack.size

  if pack[at].job == :fetch { return 0 }
  if is_in_gutter(pack, road) { 20 } else { draft(pack.size) }
}

// The shelter that a member has from the pack itself, without any guard's cover.
fn open_shelter(pack: [Member], road: Road, crew: [Int], at: Int) -> Shelter {
  require 0 <= at < pack.size
  claim result <= 38

  member = pack[at]
  if member.job == :fetch or not crew.any(other => other != at) { return 0 }

  open = if crew.has(at) {
    crew_shelter(pack.size, crew.size)
  } else {
    wheel_shelter(pack, road, at)
  }

  if member.job == :cover { open * 3 / 4 } else { open }
}

table cover(guards: Int, is_in_gutter: Bool) -> Shelter {
  0 | _     => 0
  1 | false => 12
  1 | true  => 18
  _ | false => 18
  _ | true  => 27
}

// He's set to give cover, and the other is his leader, who's set to take it.
fn Member.offers_cover_to(self, other: Member) -> Bool {
  @job == :cover and other.job is :wheels | :ease and other.is_leader and other.team == @team
}

// Only a guard who holds the pace gives any cover.
fn gives_cover(pack: [Member], road: Road, rotation: Rotation, guard: Int, leader: Int) -> Bool {
  require 0 <= guard < pack.size and 0 <= leader < pack.size

  pack[guard].offers_cover_to(pack[leader])
    and pack[guard].will_ride(road, rotation.pace, open_shelter(pack, road, rotation.crew, guard))
}

// The shelter that a member has for as long as he holds the pace.
fn shelter_of(pack: [Member], road: Road, rotation: Rotation, at: Int) -> Shelter {
  require 0 <= at < pack.size

  open = open_shelter(pack, road, rotation.crew, at)
  if open == 0 or not pack[at].is_leader { return open }

  guards = positions(pack).count(other => gives_cover(pack, road, rotation, other, at))
  open + cover(guards, is_in_gutter(pack, road))
}
