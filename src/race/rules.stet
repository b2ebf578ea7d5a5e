// The rules of the road, in the words that the claims on `Race.ride_furlong` use. None of this
// runs, and it's kept apart from the code that it judges. It does take that code's word for whether
// an attack is getting away, which only the tests check.
//
// Here and in every other module, a claim's bare number is deliberate: 7 riders to a team, 8
// furlongs to a mile, a bunch's 38% shelter and 3_000 ms of contact. A claim that used the code's
// own constant would still hold after a slip in it.
part of race

// Each rider is just as he was, apart from his orders.
pub spec fn Race.has_riders_of(self, before: Race) -> Bool {
  every id: RiderId {
    racer = @racers[id]
    racer
      == Racer { ..before.racers[id], order: racer.order, resumes: racer.resumes, man: racer.man }
  }
}

// When a rider starts the next furlong. That's when he ended the last one, unless he's a guard in a
// group ahead of his leader's, and so waits for him.
spec fn Race.start_ms(self, id: RiderId) -> Size {
  leader = @leaders[team_of(id)]
  is_up_the_road = @racers[id].clock_ms < @racers[leader].clock_ms
    and not are_together(@clocks(), @start(), id, leader)
  @racers[if @racers[id].order == :guard and is_up_the_road { leader } else { id }].clock_ms
}

spec fn Race.after_waiting(self) -> Race {
  Race {
    ..self,
    racers: range_list(0, field_size).map(id => Racer { ..@racers[id], clock_ms: @start_ms(id) }),
  }
}

spec fn Race.last_moves(self) -> [Move?] { @racers.map(racer => racer.last_move) }

// A contender who doesn't ride for this team is attacking in a rider's group.
spec fn Race.sees_a_contender_go(self, id: RiderId, team: Int) -> Bool {
  any rival: RiderId {
    are_together(@clocks(), @start(), id, rival)
      and @racers[rival].order == :attack
      and @contenders.has(rival)
      and team_of(rival) != team
  }
}

// His man is in his group, and is attacking, or is marking a contender who attacks there.
spec fn Race.sees_his_man_go(self, id: RiderId, man: RiderId) -> Bool {
  are_together(@clocks(), @start(), id, man)
    and (@racers[man].order == :attack
      or (@racers[man].order == :mark and @sees_a_contender_go(id, team_of(man))))
}

// He attacks, or he's marking, and an attack is leaving his group with his man in it, or if he has
// no man, with a rival contender.
spec fn Race.goes_clear(self, id: RiderId) -> Bool {
  opaque
  has_cause = if @racers[id].man is some(man) {
    @sees_his_man_go(id, man)
  } else {
    @sees_a_contender_go(id, team_of(id))
  }

  @racers[id].order == :attack
    or (@racers[id].order == :mark
      and has_cause
      and @is_attack_getting_away(id) returns _
      and @is_attack_getting_away(id))
}

// They started together, and his man is now in another group, and ahead of him on the clock.
spec fn Race.trails(self, id: RiderId, man: RiderId) -> Bool {
  @start().joins(id, man)
    and not are_together(@clocks(), @start(), id, man)
    and @racers[man].clock_ms < @racers[id].clock_ms
}

// A group rides as one pack, apart from those who go clear, who make a second.
spec fn Race.share_a_pack(self, a: RiderId, b: RiderId) -> Bool {
  opaque
  are_together(@clocks(), @start(), a, b) and @goes_clear(a) == @goes_clear(b)
}

spec fn move_of(moves: [Move?], id: RiderId) -> Move? {
  if id < moves.size { moves[id] } else { none }
}

// A rider has a move, and it keeps every rule below.
spec fn Race.is_fair(self, moves: [Move?], id: RiderId) -> Bool {
  opaque
  move_of(moves, id) is some(move)
    and @can_pay_for(id, move)
    and @is_sheltered_by_his_pack(moves, id, move)
    and @is_covered_by_his_guard(moves, id, move)
    and @keeps_to_his_leader(moves, id, move)
    and @has_a_pacesetter(moves, id)
}

// His move is priced at the cost of the road, and he has the energy for it.
spec fn Race.can_pay_for(self, id: RiderId, move: Move) -> Bool {
  @stage.miles.get(@furlongs_done / 8) is some(road)
    and move.work == road.work(@racers[id].weight, move.pace, move.shelter)
    and @racers[id].legs.can_spend(move.work, move.pace)
}

// If he has any shelter, another rider of his pack is taking turns in the wind.
spec fn Race.is_sheltered_by_his_pack(self, moves: [Move?], id: RiderId, move: Move) -> Bool {
  move.shelter == 0 or any other: RiderId {
    other != id
      and @share_a_pack(id, other)
      and move_of(moves, other) is some(his)
      and his.place == :front
  }
}

// If he has more shelter than the largest bunch gives, he's the leader of a guard in his pack, who
// isn't dropped.
spec fn Race.is_covered_by_his_guard(self, moves: [Move?], id: RiderId, move: Move) -> Bool {
  move.shelter <= 38 or any guard: RiderId {
    guard != id
      and @racers[guard].order == :guard
      and @leaders[team_of(guard)] == id
      and @share_a_pack(id, guard)
      and move_of(moves, guard) is some(his)
      and his.place != :dropped
  }
}

// If he's a guard who's taking turns in the wind, his leader isn't dropped from their pack.
spec fn Race.keeps_to_his_leader(self, moves: [Move?], id: RiderId, move: Move) -> Bool {
  leader = @leaders[team_of(id)]
  is_towing = @racers[id].order == :guard and move.place == :front and @share_a_pack(id, leader)
  not is_towing or (move_of(moves, leader) is some(his) and his.place != :dropped)
}

// One rider at the front of his pack sets a pace, and all of the pack are held to it.
spec fn Race.has_a_pacesetter(self, moves: [Move?], id: RiderId) -> Bool {
  any setter: RiderId {
    @share_a_pack(id, setter)
      and move_of(moves, setter) is some(his)
      and his.place == :front
      and every other: RiderId {
        if @share_a_pack(id, other) {
          move_of(moves, other) is some(move) and @keeps_up_or_drops(other, move, setter, his.pace)
        }
      }
  }
}

// He has been told to ease, or he's a guard whose leader isn't in his pack.
spec fn Race.may_ease(self, id: RiderId) -> Bool {
  @racers[id].order == :ease
    or (@racers[id].order == :guard and not @share_a_pack(id, @leaders[team_of(id)]))
}

// A rider who stays loses no time to the pacesetter, except to drift back to him from at most three
// seconds ahead. One who's dropped loses time and shelter. Unless he may ease, that's only if he
// couldn't ride the pace alone.
spec fn Race.keeps_up_or_drops(self, id: RiderId, move: Move, setter: RiderId, pace: Pace) -> Bool {
  racer = @racers[id]
  if move.place != :dropped {
    ahead_ms = @racers[setter].clock_ms - racer.clock_ms
    return move.pace <= pace or (move.pace <= pace + ahead_ms and ahead_ms <= 3_000)
  }

  road = @stage.miles.get(@furlongs_done / 8) else return false
  move.pace > pace
    and move.shelter == 0
    and (@may_ease(id) or not racer.legs.can_spend(road.work(racer.weight, pace, 0), pace))
}

// A teammate's errand ends with this furlong, and they're in the same group when it does.
spec fn Race.brings_food(self, carrier: RiderId, id: RiderId, clocks: Clocks) -> Bool {
  @racers[carrier].order == :fetch
    and @racers[carrier].resumes is some(errand)
    and errand.in_furlongs <= 1
    and team_of(id) == team_of(carrier)
    and are_together(clocks, @start(), carrier, id)
}

spec fn Race.is_fed(self, id: RiderId, clocks: Clocks) -> Bool {
  any carrier: RiderId { @brings_food(carrier, id, clocks) }
}

// He has paid for his last move, and then eaten one ration if he had one and had room for it.
// That's exactly what's gone from his pocket, which a delivery fills first.
spec fn Racer.has_paid_his_way(self, before: Racer, is_fed: Bool) -> Bool {
  eaten = (if is_fed { 2 } else { before.rations }) - @rations
  @last_move is some(move)
    and @weight == before.weight
    and @legs.has_paid(before.legs, move.work, move.pace, eaten)
    and (eaten == 1 or (eaten == 0 and (@rations == 0 or not @legs.has_room_to_eat())))
}
