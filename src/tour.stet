// The whole tour: today's race, and what carries over from one day to the next.
import random { Rng }
import ./director { Plan, View }
import ./finish { StageResult, is_time_of }
import ./legs { Form, Legs }
import ./race { Order, Race }
import ./road { furlongs_per_mile }
import ./roster { Rider, RiderId, TeamId, field_size, player_team, team_count, team_of }
import ./route { Stage, Weeks, stages_per_week }
import ./standings { Standings }

const contention_seconds = 480  // A leader further down than this is no longer watched.

pub type Tour {
  pub readonly stages: List<Stage>,
  pub readonly riders: List<Rider>,  // with their legs as they were this morning
  pub readonly standings: Standings,
  pub readonly race: Race,
  pub readonly results: List<StageResult> = [],
  plans: List<Plan> = [],  // by team
  rng: Rng,
}
  // At any moment, each rider's overall time is the sum of his times in the published results.
  claim every stage in @results { stage.seconds.size == field_size }
  claim every id: RiderId {
    @standings.records[id].stage_seconds == @results.map(stage => stage.seconds[id])
  }
  claim every id: RiderId {
    @standings.records[id].total_seconds == @results.sum(stage => stage.seconds[id])
  }
  // Only the end of a stage publishes a result, or eases any fatigue.
  claim every method except [finish_stage] {
    @results == old @results and every id: RiderId {
      @race.racers[id].legs.fatigue >= (old @race).racers[id].legs.fatigue
    }
  }
  // Nothing that a team car does moves a rider, or gives him any energy or food.
  claim every method except [finish_stage, ride_mile] { @race.has_riders_of(old @race) }

pub fn Tour.new(seed: i128, weeks: Weeks) -> Tour {
  var rng = random.new(seed)
  riders = roster.generate(edit rng)
  stages = route.generate(edit rng, weeks)
  race = Race(stages[0], riders, roster.captains())
  var tour = Tour { stages, riders, standings: Standings(), race, rng }
  tour.brief_teams()
  tour
}

pub fn Tour.is_over(self) -> Bool { @results.size == @stages.size }
pub fn Tour.leader(self) -> RiderId { @race.leaders[player_team] }

// The radio follows the contenders and the player's riders.
pub fn Tour.is_followed(self, id: RiderId) -> Bool {
  @race.contenders.has(id) or team_of(id) == player_team
}

pub fn Tour.follows_rest_day(self) -> Bool {
  @results.size > 0 and @results.size % stages_per_week == 0
}

fn Tour.brief_teams(edit self) {
  @plans = List.filled_by(team_count, _ => director.draw_plan(edit @rng, @race.stage.terrain))
  @race.line_up()
}

pub fn Tour.give(edit self, id: RiderId, order: Order, man: RiderId? = none) {
  require team_of(id) == player_team

  @race.give(id, order, man)
}

pub fn Tour.make_leader(edit self, id: RiderId) {
  require team_of(id) == player_team

  @race.make_leader(id)
}

// The other cars give their orders for the next mile, and so does the assistant if he's directing.
pub fn Tour.direct_teams(edit self, is_assisted: Bool) {
  on_road = @race.groups()
  var orders = List<(RiderId, Order)>()
  for team, plan in @plans {
    if team == player_team and not is_assisted { continue }
    view = View {
      race: @race,
      riders: @riders,
      standings: @standings,
      on_road,
      team: TeamId(team),
      plan,
    }

    orders += view.orders(edit @rng)
  }

  for (id, order) in orders { @race.give(id, order) }
}

// This loop is outside `race`, so that it can only change a rider through `Race.ride_furlong`.
pub fn Tour.ride_mile(edit self) {
  claim @race.furlongs_done == old @race.furlongs_done + 8

  for _ in 0..furlongs_per_mile { @race.ride_furlong() }
}

// The overall leader, and the captains and the player's leader if they're still in the running.
fn Tour.contenders(self) -> List<RiderId> {
  captains = roster.captains()
  best = captains.min_by(id => @standings.records[id].total_seconds) else panic("there are teams")
  roster.everyone().filter(id => {
    is_in_range = @standings.seconds_behind(id, best) <= contention_seconds
    @standings.leader() == id or (is_in_range and (captains.has(id) or id == @leader()))
  })
}

fn overnight(take legs: Legs, has_rest_day: Bool, form: Form) -> Legs {
  // Even a rest day leaves more than half of the fatigue.
  claim result.fatigue <= old legs.fatigue and 16 * result.fatigue >= 9 * old legs.fatigue

  if has_rest_day { legs.sleep(form) }
  legs.sleep(form)
  legs
}

// Records the stage that has just ended, and lines up for the next one if there is one.
pub fn Tour.finish_stage(edit self) {
  require @race.is_over() and not @is_over()

  // The result that's published is the one that goes into the standings.
  claim @results.size == old @results.size + 1 and (old @results).is_prefix_of(@results)
  claim every id in 0..field_size {
    @standings.records[id].stage_seconds
      == (old @standings).records[id].stage_seconds + [@results[@results.size - 1].seconds[id]]
  }

  // Its times are read off the clocks of the race that has just ended.
  claim every id: RiderId {
    is_time_of(
      (old @race).clocks(),
      (old @race).start(),
      id,
      @results[@results.size - 1].seconds[id],
    )
  }

  // Tomorrow's clocks start from nothing, so no time is counted twice.
  claim @is_over() or @race.racers.all(racer => racer.clock_ms == 0)

  // Each rider starts tomorrow with more than half of the fatigue that he finished with today.
  claim if not @is_over() {
    every id in 0..field_size {
      16 * @race.racers[id].legs.fatigue >= 9 * (old @race).racers[id].legs.fatigue
    }
  }

  stage_result = finish.judge(@race, edit @rng)
  @standings.add(stage_result)
  @results.push(stage_result)
  if @is_over() { return }

  for id in 0..field_size {
    form: Form = @rng.between(988, 1012)
    @riders[id].legs = overnight(@race.racers[id].legs, @follows_rest_day(), form)
  }

  leader = @leader()
  @race = Race(@stages[@results.size], @riders, @contenders())
  @race.make_leader(leader)
  @brief_teams()
}
