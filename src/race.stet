// One stage, as it's ridden. Every rider covers the same furlong in each step, and keeps his own
// clock, so a gap is the difference between two clocks.
import ./groups { Clocks, Group }
import ./legs { Legs }
import ./pack { Job, Member, Move }
import ./road { Kilograms, Road, furlongs_per_mile }
import ./roster { Rider, RiderId, field_size, team_of }
import ./route { Stage }

const pocket_size = 2  // in rations

pub type Order = sit | lead | push | ease

pub data Racer {
  weight: Kilograms,
  legs: Legs,
  clock_ms: Size = 0,
  order: Order = :sit,
  rations: Size = pocket_size,
  last_move: Move? = none,
}

pub type Race {
  pub readonly stage: Stage,
  pub readonly racers: List<Racer>,  // by id
  pub readonly furlongs_done: Size = 0,
}

pub fn Race.new(take stage: Stage, riders: [Rider]) -> Race {
  require riders.size == field_size

  Race { stage, racers: riders.map(rider => Racer { weight: rider.weight, legs: rider.legs }) }
}

pub fn Race.mile(self) -> Int { @furlongs_done / furlongs_per_mile }
pub fn Race.miles_to_go(self) -> Int { @stage.miles.size - @mile() }
pub fn Race.is_over(self) -> Bool { @miles_to_go() <= 0 }

// The road under the riders' wheels.
pub fn Race.road(self) -> Road {
  require not @is_over()

  @stage.miles[@mile()]
}

pub fn Race.groups(self) -> List<Group> {
  claim every group in result { group.size > 0 }

  var clocks: Clocks = [0; field_size]
  for id, racer in @racers { clocks[id] = racer.clock_ms }
  groups.on_road(clocks)
}

pub fn Race.give(edit self, id: RiderId, order: Order) { @racers[id].order = order }

table job_for(order: Order) -> Job {
  :sit  => :wheels
  :lead => :tempo
  :push => :push
  :ease => :ease
}

fn Race.member(self, id: RiderId, job: Job) -> Member {
  racer = @racers[id]
  Member {
    weight: racer.weight,
    legs: racer.legs,
    job,
    clock_ms: racer.clock_ms,
    team: team_of(id),
  }
}

// This is the only place where riders move, and where they spend energy.
fn Race.ride_together(edit self, ids: [RiderId], members: [Member]) {
  require ids.size == members.size and members.size > 0

  moves = pack.plan(members, @road())
  for at, id in ids {
    move = moves[at]
    var legs = copy members[at].legs
    legs.spend(move.work, move.pace)
    edit racer = @racers[id]
    racer.legs = legs
    racer.clock_ms += move.pace
    racer.last_move = move
  }
}

fn Racer.eat_if_there_is_room(edit self) {
  if @rations > 0 and @legs.has_room_to_eat() {
    @legs.eat()
    @rations -= 1
  }
}

pub fn Race.ride_furlong(edit self) {
  require not @is_over()

  for group in @groups() {
    @ride_together(group, group.map(id => @member(id, job_for(@racers[id].order))))
  }

  for edit racer in @racers { racer.eat_if_there_is_room() }
  @furlongs_done += 1
}

pub fn Race.ride_mile(edit self) {
  for _ in 0..furlongs_per_mile { @ride_furlong() }
}
