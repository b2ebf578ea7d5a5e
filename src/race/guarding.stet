// What a rider on `guard` does: he waits for his leader, tows him and covers him.
part of race

const least_burst_to_cover = 50  // percent

fn Race.guard_job(self, id: RiderId, group: [RiderId], is_behind_favorites: Bool) -> Job {
  if @is_leader(id) { return :wheels }
  if not group.has(@leaders[team_of(id)]) { return :ease }
  if is_behind_favorites { return :push }
  if @racers[id].legs.burst_percent() >= least_burst_to_cover { :cover } else { :wheels }
}

// A guard who is up the road from his leader sits up until the leader reaches him.
fn Race.wait_for_leaders(edit self) {
  claim identical(self, (old self).after_waiting())

  on_road = @groups()
  spec before = self
  for id in 0..field_size {
    invariant every other in 0..field_size {
      @racers[other]
        == if other < id { before.after_waiting().racers[other] } else { before.racers[other] }
    }

    leader = @leaders[team_of(id)]
    proof groups_match_the_road(
      on_road,
      before.clocks(),
      before.start(),
      groups.find(on_road, id),
      id,
      groups.find(on_road, leader),
      leader,
    )
    if @racers[id].order == :guard and groups.find(on_road, id) < groups.find(on_road, leader) {
      @racers[id].clock_ms = @racers[leader].clock_ms
    }
  }
}
