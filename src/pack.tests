import ./fixtures { burn_fuel, flat, steep }
import ./legs { Watts }

fn member(job: Job = :wheels, watts: Watts = 400, weight: Kilograms = 70) -> Member {
  Member { weight, legs: Legs(watts, 20_000), job }
}

fn bunch(workers: Int, size: Int = 20) -> List<Member> {
  List.filled_by(size, at => member(if at < workers { :push } else { :wheels }))
}

fn Member.emptied(self) -> Member {
  var legs = copy @legs
  legs.spend(legs.steady_joules(20_000) + legs.burst, 20_000)
  Member { ..self, legs }
}

fn Member.with_fuel(self, percent: Int) -> Member {
  var legs = copy @legs
  burn_fuel(edit legs, percent)
  Member { ..self, legs }
}

test "a weak rider hangs on with his burst, and is dropped once it's gone" {
  weak = member(watts: 330)
  expect plan([member(:push), weak], steep)[1].place == :wheels
  expect plan([member(:push), weak.emptied()], flat)[1].place == :wheels

  moves = plan([member(:push), weak.emptied()], steep)
  expect moves[1].place == :dropped and moves[1].pace > moves[0].pace
}

test "a rider who's easing lets a hard pace go" {
  expect plan([member(:push), member(:ease)], steep)[1].place == :dropped
  expect plan([member(:push), member(:ease)], flat)[1].place == :wheels
}

test "a rider who's off the back closes up" {
  moves = plan([member(:tempo), Member { ..member(), clock_ms: 300 }], flat)
  expect moves[1].pace == moves[0].pace - 300
}

test "a rider who's just ahead of a hungry worker doesn't sit up for him" {
  worker = Member { ..member(:push).with_fuel(10), clock_ms: 3_000 }
  moves = plan([member(), worker], flat)
  expect moves[1].place == :front and moves[0].pace == plan([member(), member()], flat)[0].pace
}
