import ./fixtures { after_stages }

test "a short list has the top riders, and all of the player's" {
  tour = after_stages(2)
  for text in [stage_result(tour, 1, top: 3), overall(tour, top: 3)] {
    expect text.lines()[1].starts_with("  1.") and text.lines()[3].starts_with("  3.")
    expect text.count("*") == 7 and text.lines().size <= 11
  }

  expect overall(tour, top: 56).lines().size == 57
}

test "a classification gives each rider's own time, and his gap to the first" {
  expect classification(Tour(1, 1), [1, 0, 2], [3725, 3599, 3725], top: 3) == """
      1.  Brandt*  Kestrel  climber    59:59
      2.  Arden*   Kestrel  captain  1:02:05  +2:06
      3.  Costa*   Kestrel  climber  1:02:05  +2:06

    """
}

test "a rider's times end with their sum" {
  tour = after_stages(2)
  total = tour.results[0].seconds[9] + tour.results[1].seconds[9]
  lines = times(tour, 9).lines()
  expect lines.size == 4 and lines[3].contains(duration(total))
}

test "the farewell names the winner" {
  tour = after_stages(7)
  expect overall(tour, top: 1).starts_with("Final standings")
  expect farewell(tour).starts_with("{name(tour, tour.standings.ranking()[0])} wins the tour")
}
