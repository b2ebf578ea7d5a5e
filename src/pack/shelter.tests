import ../fixtures { flat, steep }

test "a rider alone has no shelter, whatever he's doing" {
  [move] = plan([member(each(Job.all))], flat) else panic("one move")
  expect move.place == :front and move.shelter == 0
}

test "those in the wheels work less than the one who leads them" {
  moves = plan(bunch(1), flat)
  expect (moves[0].place, moves[0].shelter) == (:front, 0)
  expect (moves[1].place, moves[1].shelter, moves[1].pace) == (:wheels, 38, moves[0].pace)
  expect moves[1].work * 3 < moves[0].work * 2
}

test "a guard gives up some shelter to his own leader, and to nobody else's" {
  var pack = bunch(1)
  pack[1] = Member { ..member(:cover), team: 1 }
  pack[2] = Member { ..member(), team: 1, is_leader: true }
  pack[3] = Member { ..member(), team: 2, is_leader: true }
  expect plan(pack, flat)[1..4].map(move => move.shelter) == [28, 50, 38]
  expect plan(pack, Road { wind: :cross })[1..4].map(move => move.shelter) == [15, 38, 20]
}

test "a second guard adds cover, and a third adds none" {
  guards = each(0..=3)
  var pack = bunch(1)
  pack[1].is_leader = true
  for at in 2..2 + guards { pack[at].job = :cover }
  expect plan(pack, flat)[1].shelter == [38, 50, 56, 56][guards]
}

test "a guard who can't hold the pace gives no cover" {
  var pack = bunch(1)
  pack[1].is_leader = true
  pack[2] = member(:cover, watts: 330).emptied()
  moves = plan(pack, steep)
  expect moves[2].place == :dropped and moves[1].shelter == 38

  pack[3].job = :cover
  expect plan(pack, steep)[1].shelter == 50
}

test "an easing leader's guards keep him in a pack, until it's too hard even with their cover" {
  (grade, guards, place) =
    each((30, 0, Place.dropped), (30, 2, Place.wheels), (80, 2, Place.dropped))
  var pack = bunch(1)
  pack[1] = Member { ..member(:ease), is_leader: true }
  for at in 2..2 + guards { pack[at].job = :cover }
  expect plan(pack, Road { grade })[1].place == place
}

test "whoever gives shelter stays with the pack" (first: Member, others: List<Member>, road: Road) {
  pack = [first] + others
  moves = plan(pack, road)
  rotation = choose_rotation(pack, road)
  expect rotation.crew.all(at => moves[at].place == :front)
  for at, move in moves {
    if move.shelter > 0 {
      expect positions(pack).any(other => other != at and moves[other].place == :front)
    }

    if move.place == :dropped { expect move.pace > rotation.pace }
  }
}
