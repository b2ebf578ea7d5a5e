// What the team car has in front of it: the road book, and the state of its own riders.
import unicode
import ./groups { Start }
import ./race { Race }
import ./road { climbing_grade }
import ./roster { RiderId, player_team }
import ./route { Climb, Stage, stages_per_week }
import ./tour { Tour }
import ./wording { miles, name, ordinal, starter_name }

const bars: List<Text> = ["▁", "▂", "▃", "▄", "▅", "▆", "▇", "█"]
const miles_per_bar = 2
const least_relief = 220  // This keeps a flat stage from being drawn as mountains.

fn profile(stage: Stage) -> Text {
  var heights: List<Int> = [0]
  for mile in stage.miles { heights.push(heights[heights.size - 1] + mile.grade) }
  lowest = heights.min() else panic("the start has a height")
  highest = heights.max() else panic("the start has a height")
  relief = max(highest - lowest, least_relief)
  heights[1..].chunks(miles_per_bar)
    .map(stretch => {
      peak = stretch.max() else panic("a chunk isn't empty")
      copy bars[(peak - lowest) * (bars.size - 1) / relief]
    })
    .join("")
}

fn steepness(climb: Climb) -> Text {
  "{miles(climb.top - climb.foot)} at {climb.grade / 10}.{climb.grade % 10}%"
}

// The climbs and crosswinds that aren't yet behind the race, each with the mile where it starts.
fn hazards(race: Race) -> List<(Int, Text)> {
  var found = race.stage.climbs.filter(climb => climb.top > race.mile()).map(climb => {
    ending = if climb.top == race.stage.miles.size { ", to the finish" } else { "" }
    (climb.foot, "{climb.name}, {steepness(climb)}{ending}")
  })

  var start = 0
  for stretch in race.stage.miles.chunks_by(mile => mile.wind) {
    if stretch[0].wind == :cross and start + stretch.size > race.mile() {
      found.push((start, "crosswind for {miles(stretch.size)}"))
    }

    start += stretch.size
  }

  found.sorted()
}

pub fn road_book(race: Race) -> Text {
  var text = "  {profile(race.stage)}\n"
  if race.mile() > 0 { text += "  {" ".repeat(race.mile() / miles_per_bar)}^\n" }
  for (mile, hazard) in hazards(race) { text += "  Mile {mile}: {hazard}\n" }
  text
}

// The road here, and the next thing to look out for.
pub fn road_ahead(race: Race) -> Text {
  road = race.road()
  here = if race.stage.climb_at(race.mile()) is some(climb) {
    "climbing {climb.name} at {(road.grade + 5) / 10}%, {miles(climb.top - race.mile())} to the top"
  } else if road.grade <= -climbing_grade {
    "downhill"
  } else {
    "level, {road.wind.title}"
  }

  (mile, hazard) =
    hazards(race).first_where(((start, _)) => start > race.mile()) else return "Road: {here}.\n"
  "Road: {here}. In {miles(mile - race.mile())}: {hazard}.\n"
}

// Groups are lettered from the front. There can be more groups than letters.
pub fn group_letter(place: Int) -> Text {
  letter = "{Char(u8(65 + place % 26))}"
  letter.repeat(1 + place / 26)
}

fn gauge(percent: Int) -> Text {
  filled = (percent + 10) / 20
  "#".repeat(filled) + ".".repeat(5 - filled) + "{percent}".pad_start(4)
}

fn rider_row(tour: Tour, id: RiderId) -> List<Text> {
  racer = tour.race.racers[id]
  [
    (if id == tour.leader() { "> " } else { "  " }) + tour.riders[id].name,
    tour.riders[id].role.title,
    group_letter(groups.find(tour.race.groups_around(id), id)),
    wording.order_name(tour, racer.order, racer.man),
    if racer.last_move is some(move) { "{move.shelter}%" } else { "-" },
    gauge(racer.legs.burst_percent()),
    gauge(racer.legs.fuel_percent()),
    "{racer.rations}",
    "{racer.legs.fatigue_percent()}%",
  ]
}

pub fn team(tour: Tour) -> Text {
  heading: List<Text> = [
    "  Rider", "", "Grp", "Order", "Shelter", "Burst", "Fuel", "Food", "Fatigue",
  ]
  rows = roster.members_of(player_team).map(id => rider_row(tour, id))
  unicode.format_table([heading] + rows, [
    :left,
    :left,
    :left,
    :left,
    :right,
    :left,
    :left,
    :right,
    :right,
  ])
}

table how_it_is_timed(start: Start) -> Str {
  :mass    => ""
  :teams   => "Each team rides alone, timed on its fourth rider. Later groups get their own.\n"
  :singles => "Each rider rides alone, with no shelter, and gets his own time.\n"
}

pub fn morning(tour: Tour) -> Text {
  stage = tour.race.stage
  var text = if tour.follows_rest_day() { "A rest day eases everyone's legs.\n\n" } else { "" }
  text += "=== Stage {tour.results.size + 1} of {tour.stages.size}: {stage.from} to {stage.to}, "
    + "{miles(stage.miles.size)}, {stage.terrain.title} ===\n{road_book(tour.race)}"
    + how_it_is_timed(stage.terrain.start)
  if tour.standings.leader() is some(yellow) {
    text += "{name(tour, yellow)} wears yellow."
    if yellow != tour.leader() {
      behind = wording.duration(tour.standings.seconds_behind(tour.leader(), yellow))
      place = ordinal(tour.standings.place_of(tour.leader()))
      text += " {name(tour, tour.leader())} is {place}, at {behind}."
    }

    text += "\n"
  }

  text + "\n" + team(tour)
}

pub fn itinerary(tour: Tour) -> Text {
  var rows = List<List<Text>>()
  for day, stage in tour.stages {
    if day > 0 and day % stages_per_week == 0 { rows.push(["", "rest day"]) }
    note = if tour.results.get(day) is some(result) {
      "won by {starter_name(tour, stage.terrain.start, result.placed[0])}"
    } else if stage.climb_at(stage.miles.size - 1) is not none {
      "uphill finish"
    } else {
      ""
    }

    mark = if day == tour.results.size { ">" } else { "" }
    rows.push([
      "{mark} {day + 1}.",
      "{stage.from} to {stage.to}",
      miles(stage.miles.size),
      stage.terrain.title,
      note,
    ])
  }

  unicode.format_table(rows, [:right, :left, :right])
}
