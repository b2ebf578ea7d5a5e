// These riders come first, with these times, and everyone else takes an hour.
fn stage(first: [(RiderId, Size)]) -> StageResult {
  var result = StageResult { placed: first.map(((id, _)) => id), seconds: List.filled(56, 3600) }
  for (id, seconds) in first { result.seconds[id] = seconds }
  for id in everyone() { result.placed.push_unique(id) }
  result
}

test "the lowest total leads, whoever won the stages" {
  var standings = Standings()
  expect standings.leader() is none

  standings.add(stage([(5, 3000), (9, 3001)]))
  standings.add(stage([(20, 3100), (9, 3100), (5, 3102)]))
  expect standings.ranking()[..3] == [9, 5, 20]
  expect standings.leader() == 9 and standings.place_of(20) == 3
  expect standings.records[9].total_seconds == 6101 and standings.seconds_behind(5, 9) == 1
  expect [5, 9, 20].map(id => standings.records[id].wins()) == [1, 0, 1]
}

test "a tie goes to the better places, and then to the latest stage" {
  var standings = Standings()
  standings.add(stage([(1, 100), (2, 100), (3, 100)]))
  standings.add(stage([(3, 100), (1, 100), (2, 100)]))
  expect standings.ranking()[..3] == [1, 3, 2]

  standings.add(stage([(3, 100), (1, 100), (2, 100)]))
  expect standings.ranking()[..3] == [3, 1, 2]
}
