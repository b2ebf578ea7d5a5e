// One stage, as it's ridden. Every rider covers the same furlong in each step, and keeps his own
// clock, so a gap is the difference between two clocks.
part race/orders, race/marking, race/guarding, race/planning, race/food, race/rules, proofs/race

import ./groups {
  Clocks, Group, Start, are_together, group_is_those_together, groups_match_the_road,
  has_no_repeats, is_split_of,
}
import ./legs { Legs }
import ./pack { Job, Member, Move }
import ./road { Kilograms, Pace, Road, climbing_grade, furlongs_per_mile }
import ./roster { Rider, RiderId, everyone, field_size, player_team, team_count, team_of }
import ./route { Stage }

pub const finale_miles = 15

pub data Racer {
  weight: Kilograms,
  kick: Int,
  legs: Legs,
  clock_ms: Size = 0,
  order: Order = :sit,
  resumes: Resumption? = none,
  man: RiderId? = none,  // the one rival that he's marking, or will be again after his errand
  rations: Size = 1,
  last_move: Move? = none,
}

pub type Race {
  pub readonly stage: Stage,
  pub readonly racers: List<Racer>,        // by id
  pub readonly leaders: List<RiderId>,     // by team
  pub readonly contenders: List<RiderId>,  // those who might win the tour
  pub readonly furlongs_done: Size = 0,
  pub readonly deliveries: List<Delivery> = [],
}
  claim @racers.size == field_size
  claim every racer in @racers { racer.rations <= pocket_size }
  claim every racer in @racers {
    is_allowed(racer.order, @stage.terrain.start)
      and is_allowed(racer.standing_order(), @stage.terrain.start)
  }
  claim every racer in @racers { racer.resumes is none or racer.order is :attack | :fetch }
  claim every id, racer in @racers {
    may_have_man(id, racer.standing_order(), racer.man, @stage.terrain.start)
  }
  claim @leaders.size == team_count and every team, id in @leaders { team_of(id) == team }
  // Whatever happens in a stage, no clock goes back, and no fatigue eases.
  claim every method {
    every id: RiderId {
      @racers[id].clock_ms >= (old @racers)[id].clock_ms
        and @racers[id].legs.fatigue >= (old @racers)[id].legs.fatigue
    }
  }
  // An order moves nobody, and gives him no energy or food. Only riding does.
  claim every pub method except [ride_furlong] { @has_riders_of(old self) }

pub fn Race.new(take stage: Stage, riders: [Rider], take contenders: List<RiderId>) -> Race {
  require riders.size == field_size
  claim every id in 0..field_size { result.racers[id].legs == riders[id].legs }
  claim every racer in result.racers { racer.clock_ms == 0 and racer.rations == 1 }

  racers = riders.map(rider => Racer { weight: rider.weight, kick: rider.kick, legs: rider.legs })
  Race { stage, racers, leaders: roster.captains(), contenders }
}

pub fn Race.mile(self) -> Int { @furlongs_done / furlongs_per_mile }
pub fn Race.miles_to_go(self) -> Int { @stage.miles.size - @mile() }
pub fn Race.is_in_finale(self) -> Bool { @miles_to_go() <= finale_miles }
pub fn Race.is_over(self) -> Bool { @miles_to_go() <= 0 }

// The road under the riders' wheels.
pub fn Race.road(self) -> Road {
  require not @is_over()

  @stage.miles[@mile()]
}

pub fn Race.start(self) -> Start { @stage.terrain.start }

pub fn Race.clocks(self) -> Clocks {
  claim every id in 0..field_size { result[id] == @racers[id].clock_ms }

  var clocks: Clocks = [0; field_size]
  for id, racer in @racers { clocks[id] = racer.clock_ms }
  clocks
}

pub fn Race.groups(self) -> List<Group> {
  claim is_split_of(result, @clocks(), @start())
  claim is_permutation(result.flat_map(group => group), everyone())

  // No group spans two teams in a team trial, and a single rider is always alone.
  claim every group in result {
    every id in group {
      (@stage.terrain != :team_trial or id / 7 == group[0] / 7)
        and (@stage.terrain != :solo_trial or id == group[0])
    }
  }

  groups.on_road(@clocks(), @start())
}

// The groups of those who started with a rider, from their front.
pub fn Race.groups_around(self, id: RiderId) -> List<Group> {
  @groups().filter(group => @start().joins(group[0], id))
}

pub fn Race.is_leader(self, id: RiderId) -> Bool { @leaders[team_of(id)] == id }

// Returns the position of the group with the most of these riders, or the first such group.
pub fn Race.find_most_of(self, on_road: [Group], riders: [RiderId]) -> Int {
  on_road.find_max_by(group => (group.count(id => riders.has(id)), -@racers[group[0]].clock_ms))
    else panic("there's always a group")
}

pub fn Race.find_favorites(self, on_road: [Group]) -> Int { @find_most_of(on_road, @contenders) }

// For each group, whether it's behind the favorites. In a time trial, each starter's first group
// takes their place.
fn Race.are_behind_favorites(self, on_road: [Group]) -> List<Bool> {
  if @stage.is_trial() {
    return List.filled_by(on_road.size, place => {
      place > 0 and @start().joins(on_road[place - 1][0], on_road[place][0])
    })
  }

  favorites = @find_favorites(on_road)
  List.filled_by(on_road.size, place => place > favorites)
}

// This is the only place where a rider moves, and where he spends energy.
fn Racer.ride(edit self, move: Move) {
  proved require @legs.can_spend(move.work, move.pace)
  claim @last_move == move and @has_ridden(old self)

  @legs.spend(move.work, move.pace)
  @clock_ms += move.pace
  @last_move = move
}

fn Race.move_everyone(edit self) {
  require not @is_over()
  claim identical(self, Race { ..old self, racers: @racers })
  claim every id: RiderId { (old self).is_fair(@last_moves(), id) }
  claim every id: RiderId { @racers[id].has_ridden((old @racers)[id]) }

  moves = @plan_furlong()
  spec before = self
  for id in 0..field_size {
    // Those still to move are as they were when the moves were planned.
    invariant every other in id..field_size { @racers[other] == before.racers[other] }
    invariant every other in 0..id {
      @racers[other].last_move == moves[other] and @racers[other].has_ridden(before.racers[other])
    }

    @racers[id].ride(moves[id] else panic("every rider has a move"))
  }
}

pub fn Race.ride_furlong(edit self) {
  require not @is_over()
  spec start = (old self).after_waiting()
  claim @furlongs_done == old @furlongs_done + 1

  // Each rider makes one move, and his clock goes on by just the time that it takes.
  claim every id: RiderId {
    @racers[id].last_move is some(move)
      and @racers[id].clock_ms == (old self).start_ms(id) + move.pace
  }

  // He can pay for it, his shelter is from his own group, and he keeps its pace or drops back.
  claim every id: RiderId { start.is_fair(@last_moves(), id) }

  // He does pay for it, and then eats if he can, from food that he carried or was just brought.
  claim every id: RiderId {
    @racers[id].has_paid_his_way((old @racers)[id], (old self).is_fed(id, @clocks()))
  }

  @wait_for_leaders()
  @move_everyone()
  spec moved = self
  @count_down_orders()
  @let_everyone_eat()
  @furlongs_done += 1
  prove @last_moves() == moved.last_moves() and @clocks() == moved.clocks()
  prove every id: RiderId {
    moved.is_fed(id, @clocks()) == (old self).is_fed(id, @clocks())
  } by {
    prove every carrier: RiderId {
      moved.brings_food(carrier, id, @clocks()) == (old self).brings_food(carrier, id, @clocks())
    }
  }
}
