// Where everyone is: the list of groups in a bulletin, and the time check between bulletins.
part of radio

const most_names = 4  // in the list of groups

fn seconds_behind_front(race: Race, on_road: [Group], place: Int) -> Int {
  (race.racers[on_road[place][0]].clock_ms - race.racers[on_road[0][0]].clock_ms) / 1000
}

// A small group is named in full. Of a large one, the radio picks out the contenders.
fn who_is_in(tour: Tour, group: [RiderId]) -> Text {
  if group.size <= most_names { return names(tour, group) }

  contenders = tour.standings.ranking().filter(id => group.has(id) and tour.race.contenders.has(id))
  if contenders.is_empty() { return "{group.size} riders" }
  if contenders.size > most_names and contenders.size == tour.race.contenders.size {
    return "{group.size} riders, with all the contenders"
  }

  "{group.size} riders, with {names(tour, contenders)}"
}

fn who_is_working(race: Race, group: [RiderId]) -> Text {
  var teams = List<Text>()
  for id in group.sorted() {
    if race.racers[id].order is :lead | :push and took_a_turn(race, id) {
      teams.push_unique(wording.team_name(id))
    }
  }

  if group.size <= most_names or teams.is_empty() { return "" }
  "; " + (if teams.size > 2 { "{teams.size} teams" } else { series(teams) }) + " working"
}

// Reports each group as far back as the favorites, and any later one that the player cares about.
fn list_of_groups(tour: Tour) -> Text {
  on_road = tour.race.groups_around(tour.leader())
  favorites = tour.race.find_favorites(on_road)
  var rows = List<List<Text>>(), unlisted = 0
  for place, group in on_road {
    if place > favorites and not group.any(id => tour.is_followed(id)) {
      unlisted += group.size
      continue
    }

    gap = if place == 0 {
      "front"
    } else {
      "+" + duration(seconds_behind_front(tour.race, on_road, place))
    }

    rows.push([
      "  " + group_letter(place),
      gap,
      who_is_in(tour, group) + who_is_working(tour.race, group),
    ])
  }

  if unlisted > 0 {
    rows.push(["", "", "and {unlisted.with_noun("other", "others")} off the back"])
  }

  unicode.format_table(rows, [:left, :right])
}

pub fn gaps(tour: Tour) -> Text {
  match tour.race.start() {
    :mass => list_of_groups(tour)
    :teams => splits.comparison(tour) + list_of_groups(tour)
    :singles => splits.comparison(tour)
  }
}

// The gap in one line, for a long stretch with no bulletin.
pub fn time_check(tour: Tour) -> News {
  if tour.race.stage.is_trial() { return News { text: splits.summary(tour) } }

  on_road = tour.race.groups()
  favorites = tour.race.find_favorites(on_road)
  if favorites == 0 {
    return News { text: "The favorites are at the front, in a group of {on_road[0].size}." }
  }

  gap = duration(seconds_behind_front(tour.race, on_road, favorites))
  News { text: "{say(tour, on_road[0], "leads", "lead")} the favorites by {gap}." }
}
