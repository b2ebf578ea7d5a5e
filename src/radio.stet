// Race radio: the news from each mile.
part radio/gaps

import unicode
import ./briefing { group_letter }
import ./groups { Group }
import ./race { Race }
import ./roster { RiderId, everyone, player_team, team_of }
import ./splits
import ./tour { Tour }
import ./wording { duration, miles, name, names, series }

const most_names_in_news = 6
const split_size = 8  // Fewer riders than this going out of the back isn't news.

// Urgent news stops the race for new orders.
pub data News { text: Text, is_urgent: Bool = false }

// Of many riders, the radio names those that it follows, and counts the rest.
fn roll_call(tour: Tour, ids: [RiderId]) -> Text {
  named = ids.filter(id => tour.is_followed(id))
  others = ids.size - named.size
  if ids.size <= most_names_in_news or others == 0 { return names(tour, ids) }
  if named.is_empty() { return "{others} riders" }

  series(named.map(id => name(tour, id)) + [others.with_noun("other", "others")])
}

fn say(tour: Tour, ids: [RiderId], singular: Str, plural: Str) -> Text {
  "{roll_call(tour, ids)} {if ids.size == 1 { singular } else { plural }}"
}

fn attack_news(before: Race, tour: Tour, riders: [RiderId]) -> List<News> {
  attackers = riders.filter(id => before.racers[id].order == :attack)
  if attackers.is_empty() { return [] }

  is_urgent = attackers.any(id => before.contenders.has(id) and team_of(id) != player_team)
  [News { text: say(tour, attackers, "attacks!", "attack!"), is_urgent }]
}

fn gap_news(tour: Tour, ids: [RiderId]) -> List<News> {
  if ids.is_empty() { return [] }
  [News { text: "{say(tour, ids, "has", "have")} a gap.", is_urgent: true }]
}

fn catch_news(tour: Tour, take ids: List<RiderId>) -> List<News> {
  if ids.is_empty() { return [] }

  // A short line names everyone, team by team, as other news does. A long one picks a few out of a
  // crowd, and for a catch the rule in NOTES.md is to give those in their order on the road.
  if ids.size > most_names_in_news { ids.sort_by(id => tour.race.racers[id].clock_ms) }
  is_urgent = ids.any(id => team_of(id) == player_team)
  [News { text: "{say(tour, ids, "is", "are")} caught.", is_urgent }]
}

fn split_news(dropped: [RiderId], new_favorites: [RiderId]) -> List<News> {
  if dropped.size < split_size { return [] }
  [News { text: "The race splits, leaving {new_favorites.size} in the favorites' group." }]
}

fn drop_news(tour: Tour, ids: [RiderId]) -> List<News> {
  if ids.is_empty() { return [] }
  [News { text: "{say(tour, ids, "is", "are")} dropped.", is_urgent: ids.has(tour.leader()) }]
}

fn return_news(tour: Tour, ids: [RiderId], group: Str) -> List<News> {
  if ids.is_empty() { return [] }
  [News { text: "{say(tour, ids, "is", "are")} back with {group}." }]
}

type Side = ahead | among | behind

// Where each rider is, by id, compared with the group that has most of these riders.
fn sides(race: Race, riders: [RiderId]) -> List<Side> {
  on_road = race.groups()
  theirs = race.find_most_of(on_road, riders)
  everyone().map(id => {
    his = groups.find(on_road, id)
    if his < theirs { Side.ahead } else if his == theirs { Side.among } else { Side.behind }
  })
}

// A rider's side of the old favorites, a mile ago and now. Those are the contenders who were in the
// favorites' group a mile ago. The news follows them and not the title, since that can pass to
// another group while nobody gets clear, or is caught or dropped.
data Shift { was: Side, now: Side }

fn Shift.got_clear(self) -> Bool { @was != :ahead and @now == :ahead }
fn Shift.got_caught(self) -> Bool { @was == :ahead and @now != :ahead }
fn Shift.got_dropped(self) -> Bool { @was != :behind and @now == :behind }
fn Shift.got_back(self) -> Bool { @was == :behind and @now == :among }

// By id.
fn shifts_between(before: Race, after: Race) -> List<Shift> {
  was = sides(before, before.contenders)
  old_favorites = before.contenders.filter(id => was[id] == :among)
  now = sides(after, old_favorites)
  everyone().map(id => Shift { was: was[id], now: now[id] })
}

fn group_news(before: Race, tour: Tour) -> List<News> {
  shifts = shifts_between(before, tour.race)
  clear = before.contenders.filter(id => shifts[id].got_clear())
  caught = everyone().filter(id => shifts[id].got_caught())
  dropped = everyone().filter(id => shifts[id].got_dropped())

  // A line that names the favorites has to be true of the group that holds the title now.
  on_road = tour.race.groups()
  new_favorites = on_road[tour.race.find_favorites(on_road)]
  back = everyone().filter(id => shifts[id].got_back() and new_favorites.has(id))

  gap_news(tour, clear)
    + catch_news(tour, caught)
    + split_news(dropped, new_favorites)
    + drop_news(tour, dropped.filter(id => tour.is_followed(id)))
    + return_news(tour, back.filter(id => tour.is_followed(id)), "the favorites")
}

// In a time trial, each starter's first group takes the place of the favorites.
fn trial_group_news(before: Race, tour: Tour) -> List<News> {
  team = roster.members_of(player_team)
  was = team.filter(id => before.groups_around(id)[0].has(id))
  now = team.filter(id => tour.race.groups_around(id)[0].has(id))
  drop_news(tour, was.filter(id => not now.has(id)))
    + return_news(tour, now.filter(id => not was.has(id)), "the team's first group")
}

fn food_news(before: Race, tour: Tour) -> List<News> {
  var news = List<News>()
  for delivery in tour.race.deliveries[before.deliveries.size..] {
    if team_of(delivery.carrier) != player_team { continue }
    others = delivery.fed.size - 1
    whom = if others == 0 { "himself alone" } else { others.with_noun("teammate", "teammates") }
    news.push(News { text: "{name(tour, delivery.carrier)} brings food for {whom}." })
  }

  leader = tour.leader()
  if before.racers[leader].rations > 0
      and tour.race.racers[leader].rations == 0
      and not tour.race.is_in_finale() {
    news.push(News {
      text: "{name(tour, leader)} eats the last of his food. Who will fetch more?",
      is_urgent: true,
    })
  }

  news
}

fn hunger_news(before: Race, tour: Tour) -> List<News> {
  hungry = roster.members_of(player_team).filter(id => {
    tour.race.racers[id].legs.is_hungry() and not before.racers[id].legs.is_hungry()
  })

  if hungry.is_empty() { return [] }

  text = "{say(tour, hungry, "is", "are")} hungry and fading."
  [News { text, is_urgent: hungry.has(tour.leader()) }]
}

fn took_a_turn(race: Race, id: RiderId) -> Bool { race.racers[id].last_move?.place == :front }

// Riders in a bunch share one clock, and then the first is one who's in the wind.
fn first_on_the_road(race: Race) -> RiderId {
  everyone().min_by(id => (race.racers[id].clock_ms, not took_a_turn(race, id)))
    else panic("there are riders")
}

fn road_news(tour: Tour) -> List<News> {
  climbs = tour.race.stage.climbs
  var news = List<News>()
  for at, climb in climbs {
    if climb.top == tour.race.mile() and not tour.race.is_over() {
      first = first_on_the_road(tour.race)
      news.push(News { text: "{name(tour, first)} is first over {climb.name}." })
    }

    if climb.foot == tour.race.mile() and at == climbs.size - 1 {
      text = "The last climb begins: {climb.name}, {miles(climb.top - climb.foot)}."
      news.push(News { text, is_urgent: true })
    }
  }

  news
}

// `before` is the race a mile ago, when everyone had been given his orders.
pub fn news(before: Race, tour: Tour) -> List<News> {
  if tour.race.stage.is_trial() {
    return attack_news(before, tour, roster.members_of(player_team))
      + trial_group_news(before, tour)
      + hunger_news(before, tour)
  }

  attack_news(before, tour, everyone())
    + group_news(before, tour)
    + food_news(before, tour)
    + hunger_news(before, tour)
    + road_news(tour)
}
