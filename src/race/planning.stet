// The plan for a furlong: each group is split into packs, each rider's order becomes a job, and
// `pack.plan` gives each of them a move.
part of race

type Moves = List<Move?>  // by id

// What a rider's order comes to just now.
fn Race.job_of(self, id: RiderId, group: [RiderId], is_behind_favorites: Bool) -> Job {
  racer = @racers[id]
  match racer.order {
    :sit => :wheels
    :lead => :tempo
    :push => :push
    :ease => :ease
    :fetch => :fetch
    :attack => :attack
    :mark => @marker_job(id, group, is_behind_favorites)
    :guard => @guard_job(id, group, is_behind_favorites)
  }
}

// Attackers leave their group, and so do the markers who follow them.
fn Race.jumps(self, id: RiderId, group: [RiderId]) -> Bool {
  claim if @is_group_of(id, group) { result == @goes_clear(id) }

  order = @racers[id].order
  order == :attack or (order == :mark and @follows_attack(id, group))
}

fn Race.members(self, ids: [RiderId], is_behind_favorites: Bool) -> List<Member> {
  claim result.size == ids.size
  claim if @is_pack(ids) {
    every at, id in ids { @is_member(id, result[at]) }
  }

  // A marker who's behind chases, unless a guard of his own is chasing for him, and isn't hungry.
  // If he has a man, it's that man that he has to be behind.
  claim every at, id in ids {
    is_behind = if @racers[id].man is some(man) { @trails(id, man) } else { is_behind_favorites }
    if is_behind and @racers[id].order == :mark and result[at].job != :push {
      any guard in result {
        guard.guards(result[at]) and guard.job == :push and not guard.legs.is_hungry()
      }
    }
  }

  // If his man isn't ahead, he sits in unless he's alone.
  claim every at, id in ids {
    if @racers[id].order == :mark and @racers[id].man is some(man) and not @trails(id, man) {
      result[at].job == if ids.size == 1 { :push } else { :wheels }
    }
  }

  ids.map(id => Member {
    weight: @racers[id].weight,
    legs: @racers[id].legs,
    job: @job_of(id, ids, is_behind_favorites),
    clock_ms: @racers[id].clock_ms,
    team: team_of(id),
    is_leader: @is_leader(id),
    is_guard: @racers[id].order == :guard and not @is_leader(id),
  })
}

// Fills in the moves of riders who cover the next furlong together.
fn Race.plan_pack(self, edit moves: Moves, ids: [RiderId], is_behind_favorites: Bool) {
  require not @is_over()
  proved require @is_pack(ids) and moves.size == field_size
  proved require every id in ids { moves[id] is none }
  claim moves.size == field_size
  claim every id in ids { @is_fair(moves, id) and moves[id] is not none }
  claim every id: RiderId { ids.has(id) or moves[id] == (old moves)[id] }

  if ids.is_empty() { return }

  members = @members(ids, is_behind_favorites)
  planned = pack.plan(members, @road())
  for at, id in ids { moves[id] = planned[at] }

  prove every at in 0..ids.size { @is_fair(moves, ids[at]) } by {
    fair_in_pack_is_fair_in_race(self, moves, ids, members, planned, at)
  }
}

// Works out how everyone rides the next furlong.
fn Race.plan_furlong(self) -> Moves {
  require not @is_over()
  claim result.size == field_size
  claim every id: RiderId { @is_fair(result, id) }

  on_road = @groups()
  are_behind_favorites = @are_behind_favorites(on_road)
  var moves: Moves = List.filled(field_size, none)
  for place, group in on_road {
    // The groups ahead of this one have fair moves, and the rest have none yet.
    invariant moves.size == field_size and @is_fair_so_far(moves)
    invariant every other in 0..on_road.size {
      every id in on_road[other] { (moves[id] is not none) == (other < place) }
    }

    prove every id in group { @is_group_of(id, group) } by {
      group_is_those_together(on_road, @clocks(), @start(), place, id)
    }

    prove every other in 0..on_road.size {
      every id in on_road[other] { group.has(id) == (other == place) }
    }

    jumpers = group.filter(id => @jumps(id, group))
    others = group.filter(id => not jumpers.has(id))
    proof group_makes_two_packs(self, on_road, place, jumpers, others)
    spec first = moves
    @plan_pack(edit moves, jumpers, is_behind_favorites: false)
    proof stays_fair(self, first, moves, jumpers)
    spec second = moves
    @plan_pack(edit moves, others, is_behind_favorites: are_behind_favorites[place])
    proof stays_fair(self, second, moves, others)
    prove every id: RiderId { group.has(id) or moves[id] == first[id] }
  }

  moves
}
