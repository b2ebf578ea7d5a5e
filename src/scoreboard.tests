import ./briefing
import ./fixtures { after_stages, at_mile_ten_of_a_team_trial }
import ./tour { finish_in, morning_of }

test "a short list has the top riders, and all of the player's" {
  tour = after_stages(2)
  for text in [stage_result(tour, 0, top: 3), overall(tour, top: 3)] {
    expect text.lines()[1].starts_with("  1.") and text.lines()[3].starts_with("  3.")
    expect text.count("*") == 7 and text.lines().size <= 11
  }

  expect overall(tour, top: 56).lines().size == 57
}

test "a classification gives each rider's own time, and his gap to the first" {
  expect classification(Tour(1, 1), [1, 0, 2], [3725, 3599, 3725], top: 3) == """
      1.  Brandt*  Kestrel  climber    59:59
      2.  Arden*   Kestrel  captain  1:02:05  +2:06
      3.  Costa*   Kestrel  climber  1:02:05  +2:06

    """
}

test "a rider's times end with their sum" {
  tour = after_stages(2)
  total = tour.results[0].seconds[9] + tour.results[1].seconds[9]
  lines = times(tour, 9).lines()
  expect lines.size == 4 and lines[3].contains(duration(total))
}

test "the farewell names the winner" {
  tour = after_stages(7)
  expect overall(tour, top: 1).starts_with("Final standings")
  expect farewell(tour).starts_with("{name(tour, tour.standings.ranking()[0])} wins the tour")
}

test "a team trial's result lists the eight teams, and then the riders" {
  var tour = morning_of(:team_trial)
  day = tour.results.size

  // Arden is first across any line, but Kestrel's fourth rider is the slowest.
  var clocks = roster.everyone().map(id => Size(2_370_500 - team_of(id) * 10_000))
  clocks[0] = 2_000_000
  finish_in(edit tour, clocks)
  lines = stage_result(tour, day, top: 10).lines()
  expect lines[1..10] == [
    "  1.  Marlin   38:20",
    "  2.  Orchard  38:30  +0:10",
    "  3.  Vulcan   38:40  +0:20",
    "  4.  Tramway  38:50  +0:30",
    "  5.  Solara   39:00  +0:40",
    "  6.  Nordlys  39:10  +0:50",
    "  7.  Bianco   39:20  +1:00",
    "  8.  Kestrel  39:30  +1:10",
    "",
  ]

  expect lines.size == 10 + 10 + 7
  expect lines[20].words().list().join(" ") == "50. Arden* Kestrel captain 39:30 +1:10"
}

test "a team trial counts as one stage win" {
  var tour = morning_of(:team_trial)
  wins = roster.members_of(player_team).sum(id => tour.standings.records[id].wins())
  finish_in(edit tour, List.filled(7, Size(2_000_000)) + List.filled(49, 2_100_000))
  expect farewell(tour).contains("your team won {(wins + 1).with_noun("stage", "stages")}.")
}

test "a result for single riders lists no teams" {
  var tour = morning_of(:solo_trial)
  finish_in(edit tour, roster.everyone().map(id => Size(2_000_000 + id)))
  expect stage_result(tour, tour.results.size - 1, top: 10).lines().size == 11
}

test "the finish names the winner" {
  tour = after_stages(1)
  expect finish_line(tour, 0).starts_with(name(tour, tour.results[0].placed[0]) + " wins in")
}

test "a team that wins a trial is named at the finish, and in the list of stages" {
  var tour = at_mile_ten_of_a_team_trial()
  day = tour.results.size
  finish_in(edit tour, copy tour.race.clocks())
  expect finish_line(tour, day)
    == "Bianco wins the team time trial in {tour.stages[day].to} by 0:12!\n"
  expect briefing.itinerary(tour).lines()[day].ends_with("team time trial  won by Bianco")
}

test "a single rider who wins a trial has won no sprint, however close it was" {
  (second, margin) = each((2_467_900, "less than a second"), (2_469_000, "0:02"))
  var tour = morning_of(:solo_trial)
  day = tour.results.size
  finish_in(edit tour, [Size(second), 2_467_200] + List.filled(54, 2_500_000))
  expect finish_line(tour, day)
    == "Brandt* wins the time trial in {tour.stages[day].to} by {margin}!\n"
  expect briefing.itinerary(tour).contains("  time trial       won by Brandt*")
}
