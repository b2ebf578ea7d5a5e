import ./fixtures { after_stages, flat, race_over, ride, watch_stage, watch_tour }
import ./race { put_at, run_low }
import ./route { Terrain }
import ./tour { finish_in, morning_of, race_in }

// The other cars give no orders, so the bunch only rolls along.
fn next_mile(edit tour: Tour) -> List<News> {
  before = copy tour.race
  tour.ride_mile()
  news(before, tour)
}

// The news of a mile that the riders begin and end with these clocks.
fn news_between(take tour: Tour, was: [Size], now: [Size]) -> List<News> {
  put_at(edit race_in(edit tour), 1, was)
  before = copy tour.race
  put_at(edit race_in(edit tour), 2, now)
  news(before, tour)
}

fn matters(tour: Tour, id: RiderId) -> Bool { id < 7 or tour.race.contenders.has(id) }

fn riders_named(tour: Tour, line: Str) -> List<RiderId> {
  line.words().filter_map(word => {
    everyone().first_where(id => name(tour, id) == word.trim_chars(ascii_set(",.!")))
  })
}

test "the radio follows an attack, its gap and its end" {
  var tour = Tour(1, 1)
  expect gaps(tour) == "  A  front  56 riders, with all the contenders\n"

  tour.give(4, :attack)
  tour.give(5, :attack)
  expect next_mile(edit tour) == [News { text: "Eklund* and Ferro* attack!" }]
  gap = duration((tour.race.racers[0].clock_ms - tour.race.racers[4].clock_ms) / 1000)
  expect gaps(tour)
    == "  A  front  Eklund* and Ferro*\n  B  +{gap}  54 riders, with all the contenders\n"
  expect time_check(tour).text == "Eklund* and Ferro* lead the favorites by {gap}."

  tour.give(4, :ease)
  tour.give(5, :ease)
  tour.give(3, :push)
  var heard = List<News>()
  for _ in 0..4 { heard += next_mile(edit tour) }
  expect heard == [News { text: "Eklund* and Ferro* are caught.", is_urgent: true }]
  expect gaps(tour).ends_with("; Kestrel working\n")
}

test "the radio reports food, and the leader's hunger is urgent" {
  var tour = Tour(1, 1)
  tour.give(1, :fetch)
  expect next_mile(edit tour) == [News { text: "Brandt* brings food for 6 teammates." }]

  tour.give(0, :push)
  var heard = List<News>()
  while not tour.race.is_over() { heard += next_mile(edit tour) }
  warnings = heard.filter(item => item.is_urgent)
  expect warnings[0].text == "Arden* eats the last of his food. Who will fetch more?"
  expect warnings[1].text.starts_with("Arden* is hungry")
}

test "a dropped leader is urgent, and the last climb is announced" {
  var tour = after_stages(6), heard = List<News>()
  tour.give(0, :ease)
  watch_stage(edit tour, is_assisted: false, (before, now) => { heard += news(before, now) })
  expect heard.any(
    item => item.is_urgent and item.text.contains("Arden*") and item.text.ends_with("dropped.")
  )
  expect heard.count(item => item.text.starts_with("The last climb")) == 1
  expect heard.count(item => item.text.contains("is first over")) == 2
}

test "the rider who leads over a hill is first over it, and not one in his wheel" {
  var tour = after_stages(2), heard = List<News>()
  tour.give(3, :push)
  while not heard.any(item => item.text.contains("first over")) { heard = next_mile(edit tour) }
  expect heard.any(item => item.text.starts_with("Duval* is first over"))
}

fn was_in_the_wind(tour: Tour, id: RiderId) -> Bool {
  tour.race.racers[id].last_move?.place == :front
}

test "all through a tour, whoever the radio puts at the front was there" {
  watch_tour(each(1..=3), (before, tour) => {
    heard = news(before, tour)
    clocks = tour.race.clocks()
    level = everyone().filter(id => clocks[id] == clocks.min())
    for item in heard.filter(item => item.text.contains(" is first over ")) {
      first =
        level.first_where(id => item.text.starts_with(name(tour, id))) else panic("{item.text}")
      expect was_in_the_wind(tour, first) or not level.any(id => was_in_the_wind(tour, id))
    }

    for group in tour.race.groups() {
      report = who_is_working(tour.race, group)
      for id in group.filter(id => report.contains(wording.team_name(id))) {
        expect group.any(mate => team_of(mate) == team_of(id) and was_in_the_wind(tour, mate))
      }
    }
  })
}

// When two contenders behind came together, the radio used to say that they had all got back.
test "riders who are said to be back are with the favorites, and a contender who was ahead" {
  watch_tour(each(1..=4), (before, tour) => {
    heard = news(before, tour).filter(item => item.text.ends_with("back with the favorites."))
    was = before.groups()
    now = tour.race.groups()
    for id in everyone().filter(id => heard.any(item => item.text.contains(name(tour, id)))) {
      expect groups.find(now, id) == tour.race.find_favorites(now)
      expect before.contenders.any(other => {
        groups.find(was, other) < groups.find(was, id)
          and groups.find(now, other) == groups.find(now, id)
      })
    }
  })
}

test "a helper who rides past the favorites gets no line" {
  was = everyone().map(id => Size(if id == 3 { 130_000 } else { 120_000 }))
  now = everyone().map(id => Size(if id == 3 { 230_000 } else { 240_000 }))
  expect news_between(Tour(1, 1), was, now) == []
}

// Where each rider is on the road, in minutes behind the front. There are few, so that riders meet.
type Spot = Int where 0 <= it < 4
type Spots = [Spot; 56]

// The first of the spots that have the most of these riders.
fn fullest(spots: Spots, riders: [RiderId]) -> Int {
  counts = List.filled_by(4, spot => riders.count(id => spots[id] == spot))
  counts.find_where(count => count == counts.max()) else panic("one count is the largest")
}

// The morning of a road stage, with the captains and this rider as its contenders.
fn with_yellow_on(yellow: RiderId) -> Tour {
  var tour = Tour(1, 1)
  finish_in(edit tour, everyone().map(id => Size(if id == yellow { 3_000_000 } else { 3_060_000 })))
  finish_in(edit tour, List.filled(56, 3_000_000))
  expect tour.race.contenders.has(yellow) and not tour.race.stage.is_trial()
  tour
}

// What the radio says of a mile, and the spots that its news should go by.
data Mile {
  tour: Tour,
  heard: List<News>,
  start: Int,          // where the favorites were
  old_favorites: Int,  // where most of those are now
  new_favorites: Int,
}

fn mile_between(yellow: RiderId, was: Spots, now: Spots) -> Mile {
  tour = with_yellow_on(yellow)
  contenders = copy tour.race.contenders
  start = fullest(was, contenders)
  heard = news_between(
    tour,
    was.map(spot => Size(spot * 60_000)),
    now.map(spot => Size(300_000 + spot * 60_000)),
  )

  old_favorites = fullest(now, contenders.filter(id => was[id] == start))
  Mile { tour, heard, start, old_favorites, new_favorites: fullest(now, contenders) }
}

test "however the riders move in a mile, the radio says who has a gap, and who is back" (
  yellow: RiderId,
  was: Spots,
  now: Spots,
) {
  Mile { tour, heard, start, old_favorites, new_favorites } = mile_between(yellow, was, now)
  gap_lines = heard.filter(item => item.text.ends_with(" a gap."))
  expect gap_lines.size <= 1 and gap_lines.all(item => item.is_urgent)
  expect gap_lines.flat_map(item => riders_named(tour, item.text))
    == tour.race.contenders.filter(id => was[id] >= start and now[id] < old_favorites)

  back = heard
    .filter(item => item.text.ends_with(" back with the favorites."))
    .flat_map(item => riders_named(tour, item.text))
  rejoined = everyone().filter(id => was[id] > start and now[id] == old_favorites)
  expect back == rejoined.filter(id => matters(tour, id) and now[id] == new_favorites)
}

test "however the riders move in a mile, a split counts those who are now the favorites" (
  yellow: RiderId,
  was: Spots,
  now: Spots,
) {
  Mile { heard, start, old_favorites, new_favorites, .. } = mile_between(yellow, was, now)
  dropped = everyone().count(id => was[id] <= start and now[id] > old_favorites)
  size = now.count(spot => spot == new_favorites)
  split = News { text: "The race splits, leaving {size} in the favorites' group." }
  expect heard.filter(item => item.text.contains("splits")) == List.filled(Int(dropped >= 8), split)
}

// The news of a catch, if these riders were up the road a mile ago.
fn catch_of(tour: Tour, ids: [RiderId]) -> News {
  var before = race_over([(2, flat)])
  for id in ids { before.give(id, :attack) }
  ride(edit before, 1)
  news(before, tour).first_where(item => item.text.ends_with("caught.")) else panic("no catch")
}

const rival_helpers: List<RiderId> = [8, 9, 10, 11, 12, 13, 15, 16, 17, 18, 19]

test "of eleven who are caught, the radio names those who matter, from the front" {
  var tour = Tour(1, 1)
  for id in 1..=4 { tour.give(id, :push) }
  while tour.race.racers[0].clock_ms <= tour.race.racers[5].clock_ms {
    tour.give(0, :fetch)  // This tires Arden, until he slips behind Ferro.
    tour.ride_mile()
  }

  expect catch_of(tour, [RiderId(0), 5] + rival_helpers[..9])
    == News { text: "Ferro*, Arden* and 9 others are caught.", is_urgent: true }
  expect catch_of(tour, rival_helpers) == News { text: "11 riders are caught." }
}

test "six riders are all named, and a seventh is counted unless he matters" {
  tour = Tour(1, 1)
  six = rival_helpers[..6]
  expect catch_of(tour, six).text == "{names(tour, six)} are caught."
  expect catch_of(tour, [0, 1, 2, 3, 4, 5, 8]).text
    == "Arden*, Brandt*, Costa*, Duval*, Eklund*, Ferro* and 1 other are caught."
  expect catch_of(tour, [0, 1, 2, 3, 4, 5, 7]).text
    == "Arden*, Brandt*, Costa*, Duval*, Eklund*, Ferro* and {name(tour, 7)} are caught."
}

test "a line about any riders names those who matter, in order, and counts the rest" (
  first: RiderId,
  others: List<RiderId>,
) {
  tour = Tour(1, 1)
  ids = Set.of([first] + others).keys()
  line = say(tour, ids, "is", "are")
  named = riders_named(tour, line)
  expect named == ids.filter(id => ids.size <= 6 or matters(tour, id))

  counts = line.words().filter_map(word => word.to_int())
  expect counts.size == Int(named.size < ids.size) and named.size + counts.sum() == ids.size
  expect line.ends_with(if ids.size == 1 { " is" } else { " are" })
}

test "all through a tour, a line about more than six riders names only those who matter" {
  watch_tour(each(1, 13), (before, tour) => {
    for item in news(before, tour) + [time_check(tour)] {
      named = riders_named(tour, item.text)
      if named.size > 6 or item.text.contains(" other") {
        expect named.all(id => matters(tour, id))
      }
    }
  })
}

// The news in a trial, if only these riders were behind their teams a mile ago, and these are now.
fn trial_news(terrain: Terrain, were_behind: [RiderId], are_behind: [RiderId]) -> List<News> {
  was = everyone().map(id => Size(if were_behind.has(id) { 9_000 } else { 0 }))
  now = everyone().map(id => Size(if are_behind.has(id) { 9_000 } else { 0 }))
  news_between(morning_of(terrain), was, now)
}

test "in a team trial, the player's riders are dropped from its first group, and get back to it" {
  expect trial_news(:team_trial, [], [6, 7, 8]) == [News { text: "Garay* is dropped." }]
  expect trial_news(:team_trial, [1, 6, 7], [0, 6]) == [
    News { text: "Arden* is dropped.", is_urgent: true },
    News { text: "Brandt* is back with the team's first group." },
  ]

  expect trial_news(:solo_trial, [1, 6, 7], [0, 6]).is_empty()
}

test "in a trial, the radio reports the player's attacks and hunger, and no rival's" {
  var tour = morning_of(:solo_trial)
  run_low(edit race_in(edit tour), 0)
  run_low(edit race_in(edit tour), 7)
  tour.give(4, :attack)
  var before = copy tour.race
  before.give(7, :attack)
  tour.ride_mile()
  expect news(before, tour) == [
    News { text: "Eklund* attacks!" },
    News { text: "Arden* is hungry and fading.", is_urgent: true },
  ]
}

test "all through a trial, the radio has no other news" {
  var tour = morning_of(each(Terrain.team_trial, Terrain.solo_trial), each(1..=3))
  watch_stage(edit tour, is_assisted: true, (before, now) => {
    for item in news(before, now) {
      expect riders_named(now, item.text).all(id => id < 7)
      expect ["dropped.", "first group.", "fading."].any(ending => item.text.ends_with(ending))
    }
  })
}
