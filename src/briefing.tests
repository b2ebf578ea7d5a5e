import ./fixtures { after_stages, flat, race_over, ride, riders, steep }
import ./road { Road }
import ./tour { morning_of }

// Four calm miles, four in a crosswind, and a climb of four to the finish.
fn windy_then_steep() -> Race {
  road = race_over([(4, flat), (4, Road { wind: :cross }), (4, steep)]).stage
  climb = Climb { name: "Mont There", foot: 8, top: 12, grade: 80 }
  Race(Stage { ..road, climbs: [climb] }, riders(), [])
}

test "the road book shows what's left of the stage" {
  var race = windy_then_steep()
  expect road_book(race) == """
      ▁▁▁▁▄█
      Mile 4: crosswind for 4 miles
      Mile 8: Mont There, 4 miles at 8.0%, to the finish

    """
  expect road_ahead(race) == "Road: level, calm. In 4 miles: crosswind for 4 miles.\n"

  ride(edit race, 9)
  expect road_book(race).lines()[1] == "      ^" and not road_book(race).contains("crosswind")
  expect road_ahead(race) == "Road: climbing Mont There at 8%, 3 miles to the top.\n"
}

test "the team's table marks the leader, and fits a terminal" {
  lines = team(Tour(1, 1)).lines()
  expect lines.size == 8 and lines.all(line => line.size <= 80)
  expect lines[1].words().list().join(" ") == "> Arden captain A mark - ##### 100 ##### 100 1 0%"
}

test "the team's table gives each rider's own group, shelter and energy" {
  var tour = Tour(1, 1)
  tour.give(4, :attack)
  tour.give(5, :guard)
  for _ in 0..10 { tour.ride_mile() }
  for id, line in team(tour).lines()[1..] {
    racer = tour.race.racers[id]
    shelter = racer.last_move?.shelter else panic("he has moved")
    expect line.words().filter(word => word[0] is not '#' | '.').last_items(7).join(" ")
      == "{if id == 4 { "A" } else { "B" }} {racer.order.name} {shelter}% {racer.legs.burst / (racer.legs.full_burst / 100)} "
        + "{racer.legs.fuel / 7_000} {racer.rations} {racer.legs.fatigue / 360_000}%"
  }
}

test "a single rider is in the first group of his own race" {
  var tour = morning_of(:solo_trial)
  tour.ride_mile()
  expect team(tour).count("  A  ") == 7
}

test "the morning says who wears yellow, once somebody does" {
  expect not morning(after_stages(0)).contains("yellow")
  expect morning(after_stages(1)).contains("wears yellow")
}

test "the morning of a time trial says which kind it is, and how it's timed" {
  teams = morning(morning_of(:team_trial))
  expect teams.contains(" miles, team time trial ===") and teams.contains("on its fourth rider")

  singles = morning(morning_of(:solo_trial))
  expect singles.contains(" miles, time trial ===") and singles.contains("gets his own time")
  expect not morning(after_stages(0)).contains("alone")
}

test "the itinerary has the rest days, today's stage and the past winners" {
  expect itinerary(Tour(1, 3)).count("rest day") == 2
  expect itinerary(Tour(1, 3)).count("miles  team time trial") == 1
  expect itinerary(Tour(1, 3)).count("miles  time trial") == 2
  text = itinerary(after_stages(2))
  expect text.count("won by") == 2 and text.lines()[2].starts_with("> 3.")
}

expect [0, 25, 26, 55].map(place => group_letter(place)).join(" ") == "A Z AA DDD"
