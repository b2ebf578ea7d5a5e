import ./roster { TeamId }

test "three seconds keeps contact, and any more splits the group" {
  var clocks: Clocks = [10_000; field_size]
  clocks[9] = 7_000
  expect on_road(clocks, :mass).map(group => group.size) == [56]

  clocks[9] = 6_999
  clocks[2] = 60_000
  groups = on_road(clocks, :mass)
  expect groups.size == 3 and groups[0] == [9] and groups[2] == [2]
  expect (find(groups, 9), find(groups, 0), find(groups, 2)) == (0, 1, 2)
}

test "a line of riders is one group however long it is, until one of them is missing" {
  var clocks: Clocks = [0; field_size]
  for id in 0..field_size { clocks[id] = (55 - id) * 3_000 }
  expect on_road(clocks, :mass) == [roster.everyone().reversed()]

  clocks[20] = 0
  expect on_road(clocks, :mass).map(group => group.size) == [36, 20]
}

test "everyone is in exactly one group, and the groups are apart" (seconds: [u8; field_size]) {
  var clocks: Clocks = [0; field_size]
  for id in 0..field_size { clocks[id] = Int(seconds[id]) * 1000 }
  groups = on_road(clocks, :mass)
  expect groups.flat_map(group => copy group).sorted() == List.filled_by(56, id => RiderId(id))
  for at in 1..groups.size {
    expect groups[at - 1].all(ahead => groups[at].all(id => clocks[id] > clocks[ahead] + 3_000))
  }
}

test "no group spans two starters, and another starter's rider bridges no gap" {
  var clocks: Clocks = [10_000; field_size]
  expect on_road(clocks, :teams) == List.filled_by(8, team => roster.members_of(TeamId(team)))
  expect on_road(clocks, :singles).map(group => group.size) == List.filled(56, 1)

  clocks[3] = 6_000
  clocks[9] = 8_000
  expect on_road(clocks, :mass).size == 1
  expect on_road(clocks, :teams)[..3] == [[3], [0, 1, 2, 4, 5, 6], [9, 7, 8, 10, 11, 12, 13]]
}
