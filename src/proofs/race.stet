// How the claims on `pack.plan`, which sees one pack, become claims on the whole race.
part of race

spec fn Race.is_group_of(self, id: RiderId, group: [RiderId]) -> Bool {
  every other: RiderId {
    group.has(other) == are_together(@clocks(), @start(), id, other)
  }
}

// These riders are all of one pack, each of them once.
spec fn Race.is_pack(self, ids: [RiderId]) -> Bool {
  has_no_repeats(ids) and every id in ids {
    every other: RiderId { ids.has(other) == @share_a_pack(id, other) }
  }
}

// `pack.plan` is told the truth about this rider.
spec fn Race.is_member(self, id: RiderId, member: Member) -> Bool {
  racer = @racers[id]
  member.weight == racer.weight
    and member.legs == racer.legs
    and member.clock_ms == racer.clock_ms
    and member.team == team_of(id)
    and member.is_leader == (@leaders[team_of(id)] == id)
    and member.is_guard == (racer.order == :guard and not member.is_leader)
    and (member.job != :cover or member.is_guard)
    and (member.job != :ease or @may_ease(id))
}

spec fn Race.is_fair_so_far(self, moves: [Move?]) -> Bool {
  every id: RiderId { move_of(moves, id) is none or @is_fair(moves, id) }
}

proof fn group_makes_two_packs(
  race: Race,
  on_road: [Group],
  place: Int,
  jumpers: [RiderId],
  others: [RiderId],
) {
  require is_split_of(on_road, race.clocks(), race.start()) and 0 <= place < on_road.size
  require jumpers == on_road[place].filter(id => race.goes_clear(id))
  require others == on_road[place].filter(id => not jumpers.has(id))
  claim race.is_pack(jumpers) and race.is_pack(others)

  group = on_road[place]
  prove every id in group { race.is_group_of(id, group) } by {
    group_is_those_together(on_road, race.clocks(), race.start(), place, id)
  }

  prove every id: RiderId { jumpers.has(id) == (group.has(id) and race.goes_clear(id)) }
  prove every id: RiderId {
    others.has(id) == (group.has(id) and not race.goes_clear(id))
  }
}

proof fn fair_in_pack_is_fair_in_race(
  race: Race,
  moves: [Move?],
  ids: [RiderId],
  members: [Member],
  planned: [Move],
  at: Int,
) {
  require not race.is_over() and race.is_pack(ids) and 0 <= at < ids.size
  require members.size == ids.size and every i, id in ids { race.is_member(id, members[i]) }
  require pack.plan(members, race.road()) returns _ and pack.plan(members, race.road()) == planned
  require every i, id in ids { move_of(moves, id) == planned[i] }
  claim race.is_fair(moves, ids[at])

  id = ids[at]
  prove race.is_sheltered_by_his_pack(moves, id, planned[at])
  prove every i in 0..ids.size { race.share_a_pack(id, ids[i]) }
  prove race.is_covered_by_his_guard(moves, id, planned[at]) by {
    prove every guard in 0..ids.size {
      if pack.stays_to_cover(members, planned, guard, at) {
        race.is_covered_by_his_guard(moves, id, planned[at])
      }
    }
  }

  prove every setter in 0..ids.size {
    if pack.is_pacesetter(members, race.road(), planned, setter) {
      race.has_a_pacesetter(moves, id)
    }
  } by {
    prove every i in 0..ids.size {
      race.keeps_up_or_drops(ids[i], planned[i], ids[setter], planned[setter].pace)
    }

    prove every other: RiderId {
      if race.share_a_pack(id, other) {
        move_of(moves, other) is some(move)
          and race.keeps_up_or_drops(other, move, ids[setter], planned[setter].pace)
      }
    }
  }
}

// Planning one more pack leaves the earlier ones as fair as they were.
proof fn stays_fair(race: Race, before: [Move?], after: [Move?], ids: [RiderId]) {
  require race.is_fair_so_far(before)
  require every id in ids { move_of(before, id) is none and race.is_fair(after, id) }
  require every id: RiderId { ids.has(id) or move_of(after, id) == move_of(before, id) }
  claim race.is_fair_so_far(after)

  prove every id: RiderId {
    if race.is_fair(before, id) { race.is_fair(after, id) }
  } by {
    if move_of(before, id) is some(move) {
      prove race.is_sheltered_by_his_pack(after, id, move)
      prove race.is_covered_by_his_guard(after, id, move)
      prove race.keeps_to_his_leader(after, id, move)
    }
  }
}

// The stages of a furlong, as each of them changes one rider.
spec fn Racer.has_ridden(self, before: Racer) -> Bool {
  @last_move is some(move)
    and @clock_ms == before.clock_ms + move.pace
    and @legs.has_paid(before.legs, move.work, move.pace, rations: 0)
    and self == Racer { ..before, legs: @legs, clock_ms: @clock_ms, last_move: @last_move }
}

spec fn Racer.has_had_a_meal(self, before: Racer) -> Bool {
  eaten = if before.rations > 0 and before.legs.has_room_to_eat() { 1 } else { 0 }
  @legs.has_eaten(before.legs, eaten)
    and @rations == before.rations - eaten
    and @stands_still(before)
}

spec fn Racer.stands_still(self, before: Racer) -> Bool {
  @clock_ms == before.clock_ms and @last_move == before.last_move and @weight == before.weight
}

spec fn Racer.has_orders_of(self, before: Racer) -> Bool {
  @order == before.order and @resumes == before.resumes
}
