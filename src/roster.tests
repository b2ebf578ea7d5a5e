fn riders(seed: Int) -> List<Rider> {
  var rng = random.new(seed)
  generate(edit rng)
}

test "no two riders share a name, and the player's have their initials to themselves" (seed: Int) {
  field = riders(seed)
  expect Set.of(field.map(rider => copy rider.name)).size == 56
  for id in members_of(player_team) {
    expect field.count(rider => rider.name[0] == field[id].name[0]) == 1
  }
}

test "each team has seven riders, and one captain" (seed: Int, team: TeamId) {
  field = riders(seed)
  expect members_of(team).map(id => team_of(id)) == List.filled(7, team)
  expect members_of(team).filter(id => field[id].role == :captain) == [7 * team]
}

test "the player's captain is the third best, pound for pound" (seed: Int) {
  leaders = riders(seed).filter(rider => rider.role == :captain)
  ratings = leaders.map(rider => rider.legs.fresh_watts * 1000 / rider.weight)
  expect ratings.count(rating => rating > ratings[player_team]) == 2
}
