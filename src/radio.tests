import ./fixtures { after_stages, flat, race_over, ride }

// Unless a test has the other cars give orders, the bunch only rolls along.
fn next_mile(edit tour: Tour) -> List<News> {
  before = copy tour.race
  tour.ride_mile()
  news(before, tour)
}

test "the radio follows an attack, its gap and its end" {
  var tour = Tour(1, 1)
  expect gaps(tour) == "  A  front  56 riders, with all the contenders\n"

  tour.give(4, :attack)
  tour.give(5, :attack)
  expect next_mile(edit tour) == [News { text: "Eklund* and Ferro* attack!" }]
  gap = duration((tour.race.racers[0].clock_ms - tour.race.racers[4].clock_ms) / 1000)
  expect gaps(tour)
    == "  A  front  Eklund* and Ferro*\n  B  +{gap}  54 riders, with all the contenders\n"
  expect time_check(tour).text == "Eklund* and Ferro* lead the favorites by {gap}."

  tour.give(4, :ease)
  tour.give(5, :ease)
  tour.give(3, :push)
  var heard = List<News>()
  for _ in 0..4 { heard += next_mile(edit tour) }
  expect heard == [News { text: "Eklund* and Ferro* are caught.", is_urgent: true }]
  expect gaps(tour).ends_with("; Kestrel working\n")
}

test "the radio reports food, and the leader's hunger is urgent" {
  var tour = Tour(1, 1)
  tour.give(1, :fetch)
  expect next_mile(edit tour) == [News { text: "Brandt* brings food for 6 teammates." }]

  tour.give(0, :push)
  var heard = List<News>()
  while not tour.race.is_over() { heard += next_mile(edit tour) }
  warnings = heard.filter(item => item.is_urgent)
  expect warnings[0].text == "Arden* eats the last of his food. Who will fetch more?"
  expect warnings[1].text.starts_with("Arden* is hungry")
}

test "a dropped leader is urgent, and the last climb is announced" {
  var tour = after_stages(6), heard = List<News>()
  tour.give(0, :ease)
  while not tour.race.is_over() {
    tour.direct_teams(is_assisted: false)
    heard += next_mile(edit tour)
  }

  expect heard.any(
    item => item.is_urgent and item.text.contains("Arden*") and item.text.ends_with("dropped.")
  )
  expect heard.count(item => item.text.starts_with("The last climb")) == 1
  expect heard.count(item => item.text.contains("is first over")) == 2
}

test "the rider who leads over a hill is first over it, and not one in his wheel" {
  var tour = after_stages(2), heard = List<News>()
  tour.give(3, :push)
  while not heard.any(item => item.text.contains("first over")) { heard = next_mile(edit tour) }
  expect heard.any(item => item.text.starts_with("Duval* is first over"))
}

test "a team whose volunteer is too spent to take a turn isn't said to be working" {
  var tour = Tour(1, 1)
  tour.give(1, :push)
  while tour.race.racers[1].last_move?.place != :wheels { tour.ride_mile() }
  expect gaps(tour) == "  A  front  56 riders, with all the contenders\n"
}

fn was_in_the_wind(tour: Tour, id: RiderId) -> Bool {
  tour.race.racers[id].last_move?.place == :front
}

test "all through a tour, whoever the radio puts at the front was there" {
  var tour = Tour(each(1..=3), 1)
  while not tour.is_over() {
    tour.direct_teams(is_assisted: true)
    heard = next_mile(edit tour)
    clocks = tour.race.clocks()
    level = everyone().filter(id => clocks[id] == clocks.min())
    for item in heard.filter(item => item.text.contains(" is first over ")) {
      first =
        level.first_where(id => item.text.starts_with(name(tour, id))) else panic("{item.text}")
      expect was_in_the_wind(tour, first) or not level.any(id => was_in_the_wind(tour, id))
    }

    for group in tour.race.groups() {
      report = who_is_working(tour.race, group)
      for id in group.filter(id => report.contains(wording.team_name(id))) {
        expect group.any(mate => team_of(mate) == team_of(id) and was_in_the_wind(tour, mate))
      }
    }

    if tour.race.is_over() { tour.finish_stage() }
  }
}

test "the finish names the winner" {
  tour = after_stages(1)
  expect finish_line(tour, 0).starts_with(name(tour, tour.results[0].placed[0]) + " wins in")
}

// When two contenders behind came together, the radio used to say that they had all got back.
test "riders are only said to be back if they've reached a contender who was ahead of them" {
  var tour = Tour(each(1..=4), 1)
  while not tour.is_over() {
    tour.direct_teams(is_assisted: true)
    before = copy tour.race
    heard = next_mile(edit tour).filter(item => item.text.ends_with("back with the favorites."))
    was = before.groups()
    now = tour.race.groups()
    for id in everyone().filter(id => heard.any(item => item.text.contains(name(tour, id)))) {
      expect before.contenders.any(other => {
        groups.find(was, other) < groups.find(was, id)
          and groups.find(now, other) >= groups.find(now, id)
      })
    }

    if tour.race.is_over() { tour.finish_stage() }
  }
}

// The news of a catch, if these riders were up the road a mile ago.
fn catch_of(tour: Tour, ids: [RiderId]) -> News {
  var before = race_over([(2, flat)])
  for id in ids { before.give(id, :attack) }
  ride(edit before, 1)
  news(before, tour).first_where(item => item.text.ends_with("caught.")) else panic("no catch")
}

const rival_helpers: List<RiderId> = [8, 9, 10, 11, 12, 13, 15, 16, 17, 18, 19]

test "of eleven who are caught, the radio names those who matter, from the front" {
  var tour = Tour(1, 1)
  for id in 1..=4 { tour.give(id, :push) }
  while tour.race.racers[0].clock_ms <= tour.race.racers[5].clock_ms {
    tour.give(0, :fetch)  // This tires Arden, until he slips behind Ferro.
    tour.ride_mile()
  }

  expect catch_of(tour, [RiderId(0), 5] + rival_helpers[..9])
    == News { text: "Ferro*, Arden* and 9 others are caught.", is_urgent: true }
  expect catch_of(tour, rival_helpers) == News { text: "11 riders are caught." }
}

test "six riders are all named, and a seventh is counted unless he matters" {
  tour = Tour(1, 1)
  six = rival_helpers[..6]
  expect catch_of(tour, six).text == "{names(tour, six)} are caught."
  expect catch_of(tour, [0, 1, 2, 3, 4, 5, 8]).text
    == "Arden*, Brandt*, Costa*, Duval*, Eklund*, Ferro* and 1 other are caught."
  expect catch_of(tour, [0, 1, 2, 3, 4, 5, 7]).text
    == "Arden*, Brandt*, Costa*, Duval*, Eklund*, Ferro* and {name(tour, 7)} are caught."
}

fn matters(tour: Tour, id: RiderId) -> Bool { id < 7 or tour.race.contenders.has(id) }

fn riders_named(tour: Tour, line: Str) -> List<RiderId> {
  line.words().filter_map(word => {
    everyone().first_where(id => name(tour, id) == word.trim_chars(ascii_set(",.!")))
  })
}

test "a line about any riders names those who matter, in order, and counts the rest" (
  first: RiderId,
  others: List<RiderId>,
) {
  tour = Tour(1, 1)
  ids = Set.of([first] + others).keys()
  line = say(tour, ids, "is", "are")
  named = riders_named(tour, line)
  expect named == ids.filter(id => ids.size <= 6 or matters(tour, id))

  counts = line.words().filter_map(word => word.to_int())
  expect counts.size == Int(named.size < ids.size) and named.size + counts.sum() == ids.size
  expect line.ends_with(if ids.size == 1 { " is" } else { " are" })
}

test "all through a tour, a line about more than six riders names only those who matter" {
  var tour = Tour(each(1, 13), 1)
  while not tour.is_over() {
    tour.direct_teams(is_assisted: true)
    for item in next_mile(edit tour) + [time_check(tour)] {
      named = riders_named(tour, item.text)
      if named.size > 6 or item.text.contains(" other") {
        expect named.all(id => matters(tour, id))
      }
    }

    if tour.race.is_over() { tour.finish_stage() }
  }
}
