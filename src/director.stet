// The rival team cars, and the player's assistant. They give the same orders that the player can,
// once a mile. Of another team's riders they know only what the radio says, and not their energy.
import random { Rng }
import ./finish { counting_rider }
import ./groups { Group }
import ./legs { Legs }
import ./race { Order, Race, finale_miles }
import ./road { Kilograms, climbing_grade }
import ./roster { Rider, RiderId, Role, TeamId, player_team, team_of }
import ./route { Terrain }
import ./standings { Standings }

// What a team wants from the day.
pub type Plan = breakaway | sprint | overall | quiet

// A team trial's plan is never read, since every team rides one to win. It's still drawn, because
// leaving out a draw would change the rest of every seed's tour.
table plan_for(terrain: Terrain, roll: Int) -> Plan {
  :flat       | 0..=3 => :sprint
  :flat       | 4     => :overall
  :hills      | 0     => :sprint
  :hills      | 1..=3 => :overall
  :mountains  | 0..=4 => :overall
  :solo_trial | 0..=4 => :quiet
  _           | 9     => :quiet
  _           | _     => :breakaway
}

// Each roll is one chance in ten.
pub fn draw_plan(edit rng: Rng, terrain: Terrain) -> Plan { plan_for(terrain, rng.below(10)) }

// The seconds that a rider can be allowed to gain, since he'll lose them again in the mountains.
table leeway(role: Role) -> Int {
  :captain             => 0
  :climber             => 150
  :all_rounder         => 240
  :engine or :sprinter => 360
}

// The tactics' numbers. A name that ends in "to_go" is in miles from the finish.

// Controlling the race.
const chasers = 3          // off the climbs, when the leader is threatened
const echelon_helpers = 4  // to split the bunch in a crosswind
const echelon_to_go = 35
const tempo_to_go = 45        // to wear the others down in the hills and mountains
const largest_idle_gap = 200  // in seconds. Beyond it, the team in charge goes to work.

// Riding for a sprint. The leash is the gap that a break is allowed, and it shrinks to nothing.
const longest_leash = 240  // in seconds
const leash_seconds_per_mile = 7
const catch_to_go = 4
const build_up_to_go = 10
const lead_out_to_go = 3

// Attacking. Each chance is for one mile.
const least_burst_to_attack = 60  // percent
const leader_attack_to_go = finale_miles + 3
const near_top_miles = 3
const chance_near_top = 0.35
const chance_lower_down = 0.02
const largest_group_to_drive = 16  // on the last climb, by a leader who's riding for overall time
const escapee_attack_to_go = 6
const escapee_chance = 0.2

// Joining the day's break.
const first_break_mile = 2
const last_break_mile = 19
const full_break = 6  // riders
const bridging_seconds = 30
const chance_to_join = 0.6

// Helpers who are away from their leader.
const waiting_seconds = 90     // One who's less far ahead than this waits for him.
const regaining_seconds = 120  // One who's less far behind than this rides to get back.
const give_up_to_go = 5

// Food.
const empty_helpers_to_fetch = 2  // or just the leader
const team_fetch_to_go = 6
const stray_fetch_to_go = 10

// The race as one team car sees it.
pub data View {
  race: read Race,
  riders: [Rider],
  standings: read Standings,
  on_road: [Group],
  team: TeamId,
  plan: Plan,
}

// How many helpers go to the front, and how hard they ride.
data Work { helpers: Int, order: Order }

fn View.leader(self) -> RiderId { @race.leaders[@team] }
fn View.place(self, id: RiderId) -> Int { groups.find(@on_road, id) }
fn View.favorites(self) -> Int { @race.find_favorites(@on_road) }
fn View.is_climbing(self) -> Bool { @race.road().grade >= climbing_grade }
fn View.is_level(self) -> Bool { @race.road().grade.abs() < climbing_grade }

fn View.has_burst_to_attack(self, id: RiderId) -> Bool {
  @race.racers[id].legs.burst_percent() >= least_burst_to_attack
}

fn View.seconds_ahead(self, id: RiderId, other: RiderId) -> Int {
  (@race.racers[other].clock_ms - @race.racers[id].clock_ms) / 1000
}

fn View.leaders_group(self) -> [RiderId] { @on_road[@place(@leader())] }
fn View.is_leader_dropped(self) -> Bool { @place(@leader()) > @favorites() }

// He has no teammate in his group.
fn View.is_leader_isolated(self) -> Bool {
  @leaders_group().all(id => id == @leader() or team_of(id) != @team)
}

fn View.up_the_road(self) -> List<RiderId> {
  @on_road[..@place(@leader())].flat_map(group => copy group)
}

fn View.is_on_last_climb(self) -> Bool {
  @race.stage.climbs.last() is some(climb) and climb.foot <= @race.mile() < climb.top
}

// The best-placed contender's team is expected to control the race.
fn View.is_in_charge(self) -> Bool {
  @standings.ranking().first_where(id => @race.contenders.has(id) and @race.is_leader(id))
    == @leader()
}

// Whether a rival up the road is taking time that the leader can't spare. He can have half of what
// he's down overall, and his leeway too unless he's a contender.
fn View.is_threatened(self) -> Bool {
  @race.contenders.has(@leader()) and @up_the_road().any(id => {
    cushion = max(@standings.seconds_behind(id, @leader()), 0)
    rope = if @race.contenders.has(id) { 0 } else { leeway(@riders[id].role) }
    team_of(id) != @team and @seconds_ahead(id, @leader()) > cushion / 2 + rope
  })
}

fn View.work_for_sprint(self, gap: Int) -> Work? {
  to_go = @race.miles_to_go()
  leash = min(longest_leash, leash_seconds_per_mile * (to_go - catch_to_go))
  if @is_climbing() or @up_the_road().any(id => team_of(id) == @team) { return none }
  if to_go <= lead_out_to_go or gap > leash { return Work { helpers: 2, order: :push } }

  is_nearly_taut = gap > leash * 2 / 3
  if to_go <= build_up_to_go or is_nearly_taut { return Work { helpers: 1, order: :lead } }
  none
}

fn View.work_for_overall(self) -> Work? {
  to_go = @race.miles_to_go()
  if @is_on_last_climb() { return Work { helpers: 1, order: :push } }
  if @race.road().wind == :cross and to_go <= echelon_to_go {
    return Work { helpers: echelon_helpers, order: :push }
  }

  if @race.stage.terrain != :flat and to_go <= tempo_to_go {
    return Work { helpers: 1, order: :lead }
  }

  none
}

fn View.work(self) -> Work? {
  if @is_threatened() {
    return Work { helpers: if @is_climbing() { 1 } else { chasers }, order: :push }
  }

  gap = @seconds_ahead(@on_road[0][0], @leader())
  planned: Work? = match @plan {
    :sprint => @work_for_sprint(gap)
    :overall => @work_for_overall()
    :breakaway | :quiet => none
  }

  if planned is none and (gap > largest_idle_gap or @is_on_last_climb()) and @is_in_charge() {
    return Work { helpers: 2, order: :lead }
  }

  planned
}

// With nobody to send for food, a leader goes himself, while there's time for it to help.
fn View.leader_should_fetch(self) -> Bool {
  @race.racers[@leader()].rations == 0 and not @race.is_in_finale() and @is_leader_isolated()
}

// A leader attacks on the last climb, and mostly near its top.
fn View.leader_attacks(self, edit rng: Rng) -> Bool {
  can_attack = @is_on_last_climb()
    and @race.miles_to_go() <= leader_attack_to_go
    and @leaders_group().size > 1
    and @has_burst_to_attack(@leader())
  if not can_attack { return false }

  is_near_top = @race.stage.climb_at(@race.mile() + near_top_miles) is none
  rng.chance(if is_near_top { chance_near_top } else { chance_lower_down })
}

// In the finale, a leader does his own work if there's time to gain or to save, and he has no
// teammate to do it, or is on a climb, where a wheel is little help.
fn View.leader_should_push(self) -> Bool {
  if not @race.is_in_finale() { return false }
  if not @is_climbing() and not @is_leader_isolated() { return false }

  gapped = @race.contenders.count(id => @place(id) > @place(@leader()))
  has_gapped_half = gapped * 2 >= @race.contenders.size
  takes_over =
    @plan == :overall and @is_on_last_climb() and @leaders_group().size <= largest_group_to_drive
  has_gapped_half or @is_threatened() or takes_over
}

// A rider who's ahead of the favorites keeps something back until the finale.
fn View.escape_order(self) -> Order {
  if @race.is_in_finale() { :push } else { :lead }
}

fn View.leader_order(self, edit rng: Rng) -> Order {
  if @is_leader_dropped() { return :mark }
  if @leader_should_fetch() { return :fetch }
  if @leader_attacks(edit rng) { return :attack }
  if @leader_should_push() { return :push }
  if @place(@leader()) < @favorites() { @escape_order() } else { :mark }
}

// The order for a helper who isn't in his leader's group.
fn View.stray_order(self, edit rng: Rng, id: RiderId) -> Order {
  to_go = @race.miles_to_go()
  ahead = @seconds_ahead(id, @leader())
  is_escaping = @place(id) < min(@favorites(), @place(@leader()))
  if @race.racers[id].rations == 0 and to_go > stray_fetch_to_go and @is_level() { return :fetch }

  if is_escaping {
    has_company = @on_road[@place(id)].size > 1
    can_attack = to_go <= escapee_attack_to_go and has_company and @has_burst_to_attack(id)
    return if can_attack and rng.chance(escapee_chance) { :attack } else { @escape_order() }
  }

  if ahead > 0 {
    return if ahead < waiting_seconds and not @is_climbing() { :guard } else { :sit }
  }

  can_get_back = -ahead < regaining_seconds and to_go > give_up_to_go and not @is_climbing()
  if can_get_back { :lead } else { :ease }
}

fn View.needs_food(self, helpers: [RiderId]) -> Bool {
  is_out = @race.racers[@leader()].rations == 0
    or helpers.count(id => @race.racers[id].rations == 0) >= empty_helpers_to_fetch
  is_on_its_way = roster.members_of(@team).any(id => @race.racers[id].order == :fetch)
  is_out and not is_on_its_way and @race.miles_to_go() > team_fetch_to_go and @is_level()
}

fn View.wants_to_join_break(self) -> Bool {
  escapees = @up_the_road()
  @plan == :breakaway
    and first_break_mile <= @race.mile() <= last_break_mile
    and escapees.size < full_break
    and escapees.all(
      id => team_of(id) != @team and @seconds_ahead(id, @leader()) < bridging_seconds
    )
}

// What these legs can do for a rider of this weight, on no particular scale.
fn power_for_weight(legs: Legs, weight: Kilograms, is_climbing: Bool) -> Int {
  legs.threshold_watts() * 1000 / road.load_kg(weight, is_climbing)
}

// What a rider can do on this road now.
fn View.strength(self, id: RiderId) -> Int {
  power_for_weight(@race.racers[id].legs, @race.racers[id].weight, @is_climbing())
}

// Shares out the jobs among the helpers who are with their leader. The rest sit in.
fn View.helper_orders(self, edit rng: Rng, with_leader: [RiderId]) -> List<(RiderId, Order)> {
  var free = with_leader.sorted_by(id => @strength(id)), orders = List<(RiderId, Order)>()
  if @plan == :sprint { free.retain(id => @riders[id].role != :sprinter) }
  if @needs_food(with_leader) and not free.is_empty() { orders.push((free.remove(0), :fetch)) }

  if @is_leader_dropped() { return orders + free.map(id => (id, Order.guard)) }

  if @wants_to_join_break() and rng.chance(chance_to_join) and not free.is_empty() {
    orders.push((free.remove(rng.below(free.size)), :attack))
  }

  if @work() is some(work) {
    for _ in 0..work.helpers {
      if free.pop() is some(id) { orders.push((id, work.order)) }
    }
  }

  if @race.contenders.has(@leader()) and free.pop() is some(id) { orders.push((id, :guard)) }
  orders
}

fn View.road_orders(self, edit rng: Rng, free: [RiderId]) -> List<(RiderId, Order)> {
  with_leader = free.filter(id => id != @leader() and @place(id) == @place(@leader()))
  jobs = Map.of_pairs(@helper_orders(edit rng, with_leader))
  free.map(id => {
    order: Order = if id == @leader() {
      @leader_order(edit rng)
    } else if with_leader.has(id) {
      jobs.get(id) else :sit
    } else {
      @stray_order(edit rng, id)
    }

    (id, order)
  })
}

// The helpers who tow a leader who's losing time in a team trial: any who are with him, and all
// that the team can spare from up the road. He always gets at least one.
fn View.rescuers(self) -> List<RiderId> {
  helpers = roster.members_of(@team).filter(id => id != @leader())
  beside = helpers.filter(id => @place(id) == @place(@leader()))
  ahead = helpers.filter(id => @place(id) < @place(@leader()))
  spare = max(ahead.size - counting_rider, Int(beside.is_empty()))
  beside + ahead.sorted_by(id => (-@place(id), @strength(id))).first_items(spare)
}

// The clock stops on the fourth rider, so those ahead of him gain more by coming back to share the
// work. They do that at once for their leader, and otherwise when they're over the hill.
fn View.team_trial_order(self, id: RiderId) -> Order {
  fourth = roster.members_of(@team).map(mate => @place(mate)).sorted()[counting_rider - 1]
  is_helping = if @place(@leader()) > fourth {
    @rescuers().has(id)
  } else {
    @place(id) < @place(@leader())
  }

  if is_helping { return :guard }
  if @place(id) < fourth and not @is_climbing() { :sit } else { :push }
}

// He's picked on this morning's legs, so that he's the same rider all the way.
fn View.best_helper_against_the_clock(self) -> RiderId? {
  roster.members_of(@team)
    .filter(id => id != @leader() and not @race.contenders.has(id))
    .max_by(id => power_for_weight(@riders[id].legs, @riders[id].weight, is_climbing: false))
}

// A rival leader who's no contender has nothing to ride for, so he saves his legs. The player's
// leader pushes anyway: whether he's worth the effort is the player's choice and not the
// assistant's, and the contenders were named before any change of leader today.
fn View.solo_trial_order(self, id: RiderId) -> Order {
  tries_for_stage = @plan == :breakaway and @best_helper_against_the_clock() == id
  is_players_leader = @team == player_team and id == @leader()
  if @race.contenders.has(id) or is_players_leader or tries_for_stage { :push } else { :ease }
}

// Returns an order for each of the team's riders who isn't busy with an attack or an errand.
pub fn View.orders(self, edit rng: Rng) -> List<(RiderId, Order)> {
  free = roster.members_of(@team).filter(id => @race.racers[id].resumes is none)
  match @race.start() {
    :mass => @road_orders(edit rng, free)
    :teams => free.map(id => (id, @team_trial_order(id)))
    :singles => free.map(id => (id, @solo_trial_order(id)))
  }
}
