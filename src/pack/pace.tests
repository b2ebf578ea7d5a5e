import ../fixtures { burn_fuel, flat, steep }
import ../legs { Watts }

test "a rider who's sitting with no wheel to follow rides steadily, and one who's easing doesn't" {
  (job, percent) = each((Job.wheels, 84), (Job.ease, 68))
  move = plan([member(job)], flat)[0]
  expect percent * 4 - 1 <= move.work * 1000 / move.pace <= percent * 4
}

test "the more who share the work, the faster the pack goes" {
  paces = [0, 1, 2, 4, 8].map(workers => choose_rotation(bunch(workers), flat).pace)
  expect paces.reversed().is_sorted() and Set.of(paces).size == 5
}

test "a weak volunteer doesn't slow a strong one" {
  pack = [member(:push, watts: 450), member(:push, watts: 300)]
  expect choose_rotation(pack, steep).crew == [0]
}

fn leader_with_fuel(percent: Int) -> Member {
  Member { ..member(), team: 1, is_leader: true }.with_fuel(percent)
}

fn guard(job: Job) -> Member { Member { ..member(job), team: 1, is_guard: true } }

test "a starving leader's guard doesn't hold a rotation of others to his leader's pace" {
  others = [member(:tempo, watts: 300), member(:tempo, watts: 300), leader_with_fuel(0)]
  expect plan(others + [guard(:push)], flat)[0].pace <= plan(others + [member()], flat)[0].pace
}

test "a hungry leader's guard isn't held back by starving riders of another team" {
  pair: List<Member> = [guard(:cover), leader_with_fuel(29)]
  expect plan(pair + List.filled(3, member().with_fuel(0)), flat)[0].pace
    == plan(pair, flat)[0].pace
}

table Stomach | fuel: Int {
  full        | 100
  just_enough | 30
  just_hungry | 29
  hungry      | 10
  empty       | 0
}

// Few teams, so that guards often meet their leaders.
type Team = Int where 0 <= it < 3
data Entry { watts: Watts, weight: Kilograms, stomach: Stomach, team: Team, is_guard: Bool }

// They're all sitting, and the first of each team is its leader.
fn pack_of(entries: [Entry]) -> List<Member> {
  var pack = List<Member>()
  for entry in entries {
    var rider = member(:wheels, entry.watts, entry.weight)
    burn_fuel(edit rider.legs, entry.stomach.fuel)
    rider.team = entry.team
    rider.is_leader = pack.all(other => other.team != entry.team)
    rider.is_guard = entry.is_guard and not rider.is_leader
    pack.push(rider)
  }

  pack
}

// Takes away the weakest and the strongest in turn, until one is left.
fn middle_pace(pack: [Member], road: Road, riders: [Int]) -> Pace {
  var paces = riders.map(at => idle_pace(pack, road, at)).sorted()
  while paces.size > 1 {
    _ = paces.pop()
    if paces.size > 1 { _ = paces.remove(0) }
  }

  paces[0]
}

fn is_hungry(rider: Member) -> Bool { rider.legs.fuel < 210_000 }

// The hungry leader whom this rider guards, if there is one.
fn hungry_leader_of(pack: [Member], at: Int) -> Int? {
  pack.find_where(other => {
    pack[at].is_guard and other.is_leader and other.team == pack[at].team and is_hungry(other)
  })
}

fn unhindered(pack: [Member]) -> List<Int> {
  positions(pack).filter(at => not is_hungry(pack[at]) and hungry_leader_of(pack, at) is none)
}

// A hungry leader, and those of his guards who aren't hungry.
fn party_of(pack: [Member], leader: Int) -> List<Int> {
  positions(pack).filter(at => {
    at == leader or (hungry_leader_of(pack, at) == leader and not is_hungry(pack[at]))
  })
}

test "a pack where nobody works rolls at the middle pace of those whom hunger doesn't slow" (
  first: Entry,
  second: Entry,
  others: List<Entry>,
  road: Road,
) {
  pack = pack_of([first, second] + others)
  counted = unhindered(pack)
  var expected = middle_pace(pack, road, if counted.is_empty() { positions(pack) } else { counted })
  for at, rider in pack {
    // Even if everyone counts, a guard is no slower than he would be in his leader's party.
    if counted.is_empty() and not is_hungry(rider) and hungry_leader_of(pack, at) is some(leader) {
      expected = min(expected, middle_pace(pack, road, party_of(pack, leader)))
    }
  }

  expect plan(pack, road).all(move => move.pace == expected or move.place == :dropped)
}

type Lag = Int where 0 <= it <= 4_000

test "whatever the hungry and their guards do, it costs the others nothing" (
  entries: List<(Entry, Job, Lag)>,
  road: Road,
) {
  var quiet = pack_of(entries.map(((entry, _, _)) => entry))
  var busy = copy quiet
  others = unhindered(quiet)
  if others.is_empty() { return }

  for at, (_, job, lag) in entries {
    busy[at].job = job
    if others.has(at) { quiet[at].job = job } else { busy[at].clock_ms = lag }
  }

  moves = plan(busy, road)
  pace = choose_rotation(quiet, road).pace
  expect others.all(at => moves[at].pace <= pace or moves[at].place == :dropped)
}
