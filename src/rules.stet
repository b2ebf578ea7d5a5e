// The rules of the road, in the words that the claims on `Race.ride_furlong` use. None of this
// runs, and it's kept apart from the code that it judges.
part of race

// When a rider starts the next furlong. That's when he ended the last one, unless he's a guard in a
// group ahead of his leader's, and so waits for him.
spec fn Race.start_ms(self, id: RiderId) -> Size {
  leader = @leaders[team_of(id)]
  is_up_the_road =
    @racers[id].clock_ms < @racers[leader].clock_ms and not are_together(@clocks(), id, leader)
  @racers[if @racers[id].order == :guard and is_up_the_road { leader } else { id }].clock_ms
}

spec fn Race.after_waiting(self) -> Race {
  Race {
    ..self,
    racers: range_list(0, field_size).map(id => Racer { ..@racers[id], clock_ms: @start_ms(id) }),
  }
}
