// Stage results and overall standings, as text.
import unicode
import ./finish { StageResult }
import ./roster { RiderId, player_team, team_of }
import ./tour { Tour }
import ./wording { Placings, duration, name, ordinal, starter_name, team_name }

fn trial_finish_line(tour: Tour, day: Int) -> Text {
  stage = tour.stages[day]
  finish = tour.results[day]
  starters = if stage.terrain.start == :teams {
    finish.first_of_each_team()
  } else {
    copy finish.placed
  }

  margin = finish.seconds[starters[1]] - finish.seconds[starters[0]]
  "{starter_name(tour, stage.terrain.start, starters[0])} wins the {stage.terrain.title} in {stage.to} by "
    + if margin == 0 { "less than a second!\n" } else { "{duration(margin)}!\n" }
}

// Says who won the stage, and how.
pub fn finish_line(tour: Tour, day: Int) -> Text {
  if tour.stages[day].is_trial() { return trial_finish_line(tour, day) }

  finish = tour.results[day]
  winner = finish.placed[0]
  together = finish.seconds.count(seconds => seconds == finish.seconds[winner])
  manner = if together == 1 {
    "alone, by {duration(finish.seconds[finish.placed[1]] - finish.seconds[winner])}"
  } else if together < 20 {
    "from a group of {together}"
  } else {
    "in a bunch sprint"
  }

  "{name(tour, winner)} wins in {tour.stages[day].to} {manner}!\n"
}

// Lists the first `top` riders, and the player's riders wherever they are.
fn classification(tour: Tour, placed: [RiderId], seconds: [Int], top: Int) -> Text {
  var placings = Placings<3>()
  for at, id in placed {
    if at >= top and team_of(id) != player_team { continue }
    placings.add(at + 1, [name(tour, id), team_name(id), tour.riders[id].role.title], seconds[id])
  }

  placings.text()
}

fn team_classification(finish: StageResult) -> Text {
  var placings = Placings<1>()
  for at, id in finish.first_of_each_team() {
    placings.add(at + 1, [team_name(id)], finish.seconds[id])
  }

  placings.text()
}

// `day` counts from 0.
pub fn stage_result(tour: Tour, day: Int, top: Int) -> Text {
  require 0 <= day < tour.results.size

  stage = tour.stages[day]
  finish = tour.results[day]
  "Result of stage {day + 1}, {stage.from} to {stage.to}\n"
    + (if stage.terrain.start == :teams { team_classification(finish) + "\n" } else { "" })
    + classification(tour, finish.placed, finish.seconds.map(seconds => Int(seconds)), top)
}

pub fn overall(tour: Tour, top: Int) -> Text {
  totals = tour.standings.records.map(record => record.total_seconds)
  title = if tour.is_over() { "Final standings" } else { "Overall after stage {tour.results.size}" }
  "{title}\n" + classification(tour, tour.standings.ranking(), totals, top)
}

// One rider's time on each stage, and their sum.
pub fn times(tour: Tour, id: RiderId) -> Text {
  record = tour.standings.records[id]
  var rows = List<List<Text>>()
  for day, seconds in record.stage_seconds {
    rows.push(["  Stage {day + 1}", duration(seconds), ordinal(record.places[day])])
  }

  rows.push(["  Overall", duration(record.total_seconds), ordinal(tour.standings.place_of(id))])
  "{name(tour, id)}, {tour.riders[id].role.title} for {team_name(id)}\n"
    + unicode.format_table(rows, [:left, :right, :right])
}

table verdict(best_place: Int, stage_wins: Int) -> Str {
  1     | _ => "The yellow jersey is yours. One name goes on the trophy, and seven riders won it."
  2..=3 | _ => "A place on the podium. The sponsor is already asking about next year."
  _     | 0 => "Nothing for the trophy cabinet, but all seven made it home."
  _     | _ => "No podium, but you won't go home empty-handed."
}

pub fn farewell(tour: Tour) -> Text {
  ranking = tour.standings.ranking()
  best = ranking.first_where(id => team_of(id) == player_team) else panic("everyone is ranked")
  place = tour.standings.place_of(best)
  wins = roster.members_of(player_team).sum(id => tour.standings.records[id].wins())
  "{name(tour, ranking[0])} wins the tour for {team_name(ranking[0])}.\n"
    + "Your best rider is {name(tour, best)}, {ordinal(place)} overall, "
    + "and your team won {wins.with_noun("stage", "stages")}.\n{verdict(place, wins)}\n"
}
