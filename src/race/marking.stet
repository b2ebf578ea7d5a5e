// What a rider on `mark` does: when he chases, and when he follows an attack. A plain marker
// watches the contenders, and one who has a man watches only him.
part of race

fn Race.marker_job(self, id: RiderId, group: [RiderId], is_behind_favorites: Bool) -> Job {
  if group.size == 1 { return :push }
  if is_behind_favorites and @is_towed(id, group) { return :wheels }
  if @has_gap_to_close(id, is_behind_favorites) { :push } else { :wheels }
}

// Whether a rider who has been dropped can leave the chase to his guards.
fn Race.is_towed(self, id: RiderId, group: [RiderId]) -> Bool {
  guards = group.filter(other => team_of(other) == team_of(id) and @racers[other].order == :guard)
  @is_leader(id)
    and @road().grade < climbing_grade
    and guards.any(guard => not @racers[guard].legs.is_hungry())
}

// Whether a marker has anyone to chase: his man if he has one, and otherwise the favorites.
fn Race.has_gap_to_close(self, id: RiderId, is_behind_favorites: Bool) -> Bool {
  claim result == if @racers[id].man is some(his) { @trails(id, his) } else { is_behind_favorites }

  man = @racers[id].man else return is_behind_favorites
  on_road = @groups()
  proof groups_match_the_road(
    on_road,
    @clocks(),
    @start(),
    groups.find(on_road, man),
    man,
    groups.find(on_road, id),
    id,
  )
  groups.find(on_road, man) < groups.find(on_road, id)
}

// A marker follows an attack that he's watching for, so long as it's getting away.
fn Race.follows_attack(self, id: RiderId, group: [RiderId]) -> Bool {
  is_watching = if @racers[id].man is some(man) {
    group.has(man) and @is_with_attack(man, group)
  } else {
    @sees_contender_attack(id, group)
  }

  is_watching and @is_attack_getting_away(id)
}

// Whether a marker's man is attacking, or means to follow an attack. A rival has no man of his own.
fn Race.is_with_attack(self, man: RiderId, group: [RiderId]) -> Bool {
  order = @racers[man].order
  order == :attack or (order == :mark and @sees_contender_attack(man, group))
}

// Whether another team's contender is attacking in a rider's group.
fn Race.sees_contender_attack(self, id: RiderId, group: [RiderId]) -> Bool {
  group.any(other => {
    @racers[other].order == :attack and @contenders.has(other) and team_of(other) != team_of(id)
  })
}

// Whether the attackers in a rider's group are faster than the rest of it, if nobody follows them.
fn Race.is_attack_getting_away(self, id: RiderId) -> Bool {
  on_road = @groups()
  place = groups.find(on_road, id)
  attackers = on_road[place].filter(other => @racers[other].order == :attack)
  others = on_road[place].filter(other => @racers[other].order != :attack)
  attack = pack.choose_rotation(@members(attackers, is_behind_favorites: false), @road())
  chase = pack.choose_rotation(
    @members(others, is_behind_favorites: @are_behind_favorites(on_road)[place]),
    @road(),
  )
  attack.pace < chase.pace
}
