// How times, names and lists are written.
import unicode { Align }
import ./groups { Start }
import ./race { Order }
import ./roster { RiderId, player_team, team_names, team_of }
import ./tour { Tour }

// Writes 0:07, 12:30 or 3:41:09.
pub fn duration(seconds: Int) -> Text {
  require seconds >= 0

  tail = (seconds % 60).zero_pad(2)
  if seconds < 3600 { return "{seconds / 60}:{tail}" }
  "{seconds / 3600}:{(seconds / 60 % 60).zero_pad(2)}:{tail}"
}

pub fn ordinal(place: Int) -> Text {
  suffix = match place % 10 {
    _ if 11 <= place % 100 <= 13 => "th"
    1 => "st"
    2 => "nd"
    3 => "rd"
    else => "th"
  }

  "{place}{suffix}"
}

pub fn miles(count: Int) -> Text { count.with_noun("mile", "miles") }

pub fn series(items: [Text]) -> Text {
  if items.size < 2 { return items.join("") }
  items[..items.size - 1].join(", ") + " and " + items[items.size - 1]
}

// The player's riders have a star.
pub fn name(tour: Tour, id: RiderId) -> Text {
  tour.riders[id].name + if team_of(id) == player_team { "*" } else { "" }
}

pub fn names(tour: Tour, ids: [RiderId]) -> Text { series(ids.map(id => name(tour, id))) }
pub fn team_name(id: RiderId) -> Text { team_names[team_of(id)] }

// A marker's man is named, but not while he's away on an errand.
pub fn order_name(tour: Tour, order: Order, man: RiderId?) -> Text {
  if order == :mark and man is some(rival) { "mark {name(tour, rival)}" } else { order.name }
}

// In a team trial, a rider's place is credited to his team.
pub fn starter_name(tour: Tour, start: Start, id: RiderId) -> Text {
  if start == :teams { team_name(id) } else { name(tour, id) }
}

// A table of places, times and gaps, from the first place down. Between its place and its time,
// each row has `n` columns that say who it is.
pub type Placings<n> { rows: List<List<Text>> = [], best_seconds: Int = 0 }

pub fn Placings.new() -> Placings<n> { Placings {} }

// The first row has no gap, and the others have theirs to it.
pub fn Placings.add(edit self, place: Int, take who: [Text; n], seconds: Int) {
  var row = List<Text>()
  row.reserve(n + 3)
  row.push("{place}.".pad_start(4))
  for edit column in who { row.push(replace(edit column, "")) }
  row.push(duration(seconds))
  if @rows.is_empty() {
    @best_seconds = seconds
  } else {
    row.push("+" + duration(seconds - @best_seconds))
  }

  @rows.push(row)
}

pub fn Placings.text(self) -> Text {
  unicode.format_table(@rows, [Align.right] + List.filled(n, Align.left) + [:right, :right])
}

expect [0, 59, 750, 3599, 3600, 300_069].map(s => duration(s)).join(" ")
  == "0:00 0:59 12:30 59:59 1:00:00 83:21:09"

expect [1, 2, 3, 4, 11, 12, 13, 21, 52].map(place => ordinal(place)).join(" ")
  == "1st 2nd 3rd 4th 11th 12th 13th 21st 52nd"

expect series(["a"]) == "a" and series(["a", "b", "c"]) == "a, b and c"
