// The orders that a team car can give, and how long each lasts.
part of race

const attack_furlongs = 3
const fetch_furlongs = 8

pub type Order = sit | mark | guard | lead | push | attack | fetch | ease

// A time trial has no food to fetch, and a single rider has nobody to guard.
pub table is_allowed(order: Order, start: Start) -> Bool {
  :fetch | :teams or :singles => false
  :guard | :singles           => false
  _      | _                  => true
}

// Only the player's riders are given a man, and only to mark him. He's a rival who started with
// them, since no other can be followed or chased.
pub fn may_have_man(id: RiderId, order: Order, man: RiderId?, start: Start) -> Bool {
  rival = man else return true
  order == :mark
    and team_of(id) == player_team
    and team_of(rival) != player_team
    and start.joins(id, rival)
}

// What a rider will do when his attack or his errand is over.
pub data Resumption { order: Order, in_furlongs: Int }

// The order that he's on, or that he'll go back to after his attack or his errand.
pub fn Racer.standing_order(self) -> Order { @resumes?.order else @order }

pub fn Race.give(edit self, id: RiderId, order: Order, man: RiderId? = none) {
  require is_allowed(order, @start()) and may_have_man(id, order, man, @start())

  follow_through: Order = if @stage.is_trial() or @is_in_finale() { :push } else { :lead }
  edit racer = @racers[id]
  if order != :fetch { racer.man = man }
  if racer.order == order { return }

  racer.resumes = match order {
    :attack => Resumption { order: follow_through, in_furlongs: attack_furlongs }
    :fetch => Resumption { order: racer.standing_order(), in_furlongs: fetch_furlongs }
    :sit | :mark | :guard | :lead | :push | :ease => none
  }

  racer.order = order
}

// He can't guard himself, so he marks instead, once any errand is done.
pub fn Race.make_leader(edit self, id: RiderId) {
  @leaders[team_of(id)] = id
  edit racer = @racers[id]
  if racer.order == :guard { racer.order = :mark }
  if edit racer.resumes is some(next) and next.order == :guard { next.order = :mark }
}

// Gives the orders that stand until a team car gives others. Everyone else starts out sitting.
pub fn Race.line_up(edit self) {
  match @start() {
    :mass => @give(@leaders[player_team], :mark)
    :teams => for id in everyone() { @give(id, :push) }
    :singles => for id in copy @leaders { @give(id, :push) }
  }
}

fn Race.count_down(edit self, id: RiderId) {
  claim identical(self, Race { ..old self, racers: @racers, deliveries: @deliveries })
  claim every other: RiderId {
    before = (old @racers)[other]
    @racers[other].stands_still(before)
      and @racers[other].legs == before.legs
      and (other == id or @racers[other].has_orders_of(before))
      and @racers[other].rations
        == if (old self).brings_food(id, other, (old self).clocks()) {
          pocket_size
        } else {
          before.rations
        }
  }

  resumption = @racers[id].resumes else return
  if resumption.in_furlongs > 1 {
    @racers[id].resumes = Resumption { ..resumption, in_furlongs: resumption.in_furlongs - 1 }
    return
  }

  if @racers[id].order == :fetch { @hand_out_food(id) }
  @racers[id].order = resumption.order
  @racers[id].resumes = none
}

// Attacks and errands come a furlong nearer their end, and any food that's due is handed out.
fn Race.count_down_orders(edit self) {
  claim identical(self, Race { ..old self, racers: @racers, deliveries: @deliveries })
  claim every id: RiderId {
    before = (old @racers)[id]
    @racers[id].stands_still(before)
      and @racers[id].legs == before.legs
      and @racers[id].rations
        == if (old self).is_fed(id, (old self).clocks()) { pocket_size } else { before.rations }
  }

  spec start = self
  for id in 0..field_size {
    invariant every other in id..field_size { @racers[other].has_orders_of(start.racers[other]) }
    invariant every other: RiderId {
      is_fed = any carrier in 0..id { start.brings_food(carrier, other, start.clocks()) }
      @racers[other].rations == if is_fed { pocket_size } else { start.racers[other].rations }
    }

    @count_down(id)
  }
}
