// How food reaches a rider's pocket, and when he eats it.
part of race

pub const pocket_size = 2  // in rations

pub data Delivery { carrier: RiderId, fed: List<RiderId> }

// The food reaches only the teammates who are in the carrier's group.
fn Race.hand_out_food(edit self, carrier: RiderId) {
  claim identical(self, Race { ..old self, racers: @racers, deliveries: @deliveries })

  // It fills their pockets, and gives nobody any energy until he eats it.
  claim every id: RiderId {
    before = (old @racers)[id]
    is_fed = team_of(id) == team_of(carrier)
      and are_together((old self).clocks(), (old self).start(), carrier, id)
    @racers[id] == Racer { ..before, rations: if is_fed { pocket_size } else { before.rations } }
  }

  on_road = @groups()
  place = groups.find(on_road, carrier)
  fed = on_road[place].filter(id => team_of(id) == team_of(carrier))
  proof group_is_those_together(on_road, @clocks(), @start(), place, carrier)
  spec racers = @racers
  for at, id in fed {
    invariant every other: RiderId {
      @racers[other] == Racer {
        ..racers[other],
        rations: if fed[..at].has(other) { pocket_size } else { racers[other].rations },
      }
    }

    @racers[id].rations = pocket_size
  }

  @deliveries.push(Delivery { carrier, fed })
}

fn Racer.eat_if_there_is_room(edit self) {
  claim @has_had_a_meal(old self)

  if @rations > 0 and @legs.has_room_to_eat() {
    @legs.eat()
    @rations -= 1
  }
}

fn Race.let_everyone_eat(edit self) {
  claim identical(self, Race { ..old self, racers: @racers })
  claim every id: RiderId { @racers[id].has_had_a_meal((old @racers)[id]) }

  for id in 0..field_size { @racers[id].eat_if_there_is_room() }
}
