import ../fixtures { at_mile_ten_of_a_team_trial }
import ../race { put_at }
import ../tour { morning_of, race_in }

test "a team whose volunteer is too spent to take a turn isn't said to be working" {
  var tour = Tour(1, 1)
  tour.give(1, :push)
  while tour.race.racers[1].last_move?.place != :wheels { tour.ride_mile() }
  expect gaps(tour) == "  A  front  56 riders, with all the contenders\n"
}

test "in a team trial, a bulletin compares the fourth riders, and then lists the player's groups" {
  tour = at_mile_ten_of_a_team_trial()
  expect gaps(tour) == """
      1.  Bianco   19:02
      2.  Kestrel  19:14  +0:12
      3.  Marlin   19:45  +0:43
      4.  Orchard  19:50  +0:48
      5.  Vulcan   19:55  +0:53
      6.  Tramway  20:00  +0:58
      7.  Solara   20:05  +1:03
      8.  Nordlys  20:10  +1:08
      A  front  Eklund*
      B  +0:14  5 riders, with Arden*
      C  +0:50  Garay*

    """
  expect time_check(tour) == News { text: "Bianco is fastest, in 19:02. Kestrel is 2nd, at +0:12." }
}

test "of single riders, a bulletin has the best three, the contenders and the player's riders" {
  var tour = morning_of(:solo_trial)
  put_at(edit race_in(edit tour), 10, everyone().map(id => Size(1_255_900 - id * 1_000)))
  listed = everyone().reversed().filter(id => id >= 53 or matters(tour, id))
  expect listed.has(7) and not listed.has(52)
  expect gaps(tour).lines().map(line => line.words().list().join(" ")) == listed.map(id => {
    gap = if id == 55 { "" } else { " +{duration(55 - id)}" }
    "{56 - id}. {name(tour, id)} {duration(1_255 - id)}{gap}"
  })

  tour.make_leader(4)
  expect time_check(tour).text
    == "{name(tour, 55)} is fastest, in 20:00. Eklund* is 52nd, at +0:51."
}

test "starters who are level share a place, and a gap agrees with the times that are shown" {
  var tour = morning_of(:team_trial)
  expect gaps(tour).count("  1.  ") == 8

  clocks = everyone().map(id => Size(if id < 7 { 119_900 } else { 120_100 }))
  put_at(edit race_in(edit tour), 1, clocks)
  expect gaps(tour).count("  2.  ") == 7 and gaps(tour).count("2:00  +0:01") == 7
  expect time_check(tour).text == "Kestrel is fastest, in 1:59."
}
