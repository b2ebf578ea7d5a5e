// The conversation with the player: a line comes in, and some lines go out.
import ./briefing
import ./command { Action, Command, Miles, Page }
import ./race { Race }
import ./radio
import ./roster { field_size, player_team, team_names }
import ./scoreboard
import ./tour { Tour }
import ./wording

const help: Str = embed "help.txt"
const top_riders = 10
const time_check_miles = 10

pub fn welcome(tour: Tour, seed: u64) -> Text {
  """
    SEVEN RIDERS, THREE WEEKS (seed {seed})

    You direct team {team_names[player_team]}. The lowest total time wins, and {tour.riders[tour.leader()].name} can do it,
    but two rivals are stronger. Spend his six helpers to keep him fresh and fed.
    Try 'guard eklund ferro', then an empty line to ride on. 'help' has the rest.


    """
    + briefing.morning(tour)
}

fn bulletin(tour: Tour) -> Text {
  "--- Stage {tour.results.size + 1}, mile {tour.race.mile()}, {tour.race.miles_to_go()} to go ---\n"
    + radio.gaps(tour)
    + briefing.road_ahead(tour.race)
    + briefing.team(tour)
}

fn show(tour: Tour, page: Page) -> Text {
  match page {
    :help => help
    :status => bulletin(tour)
    :route => briefing.road_book(tour.race)
    :itinerary => briefing.itinerary(tour)
    :standings => scoreboard.overall(tour, field_size)
    :results(day) => scoreboard.stage_result(tour, day, field_size)
    :times(id) => scoreboard.times(tour, id)
  }
}

// Bulletins come closer together as the finish nears.
table miles_to_bulletin(miles_to_go: Int) -> Int {
  0..=3   => 1
  4..=10  => 2
  11..=14 => miles_to_go - 10
  else    => 5
}

fn evening(edit tour: Tour) -> Text {
  day = tour.results.size
  tour.finish_stage()
  [
    scoreboard.finish_line(tour, day),
    scoreboard.stage_result(tour, day, top_riders),
    scoreboard.overall(tour, top_riders),
    if tour.is_over() { scoreboard.farewell(tour) } else { briefing.morning(tour) },
  ].join("\n")
}

// Rides until the miles are done or the stage ends. Urgent news stops it too, unless the assistant
// is there to deal with it.
fn ride(edit tour: Tour, miles: Int, is_assisted: Bool) -> Text {
  var text = ""
  for ridden in 1..=miles {
    tour.direct_teams(is_assisted)
    before = copy tour.race
    tour.ride_mile()

    var news = radio.news(before, tour)
    is_last = ridden == miles
      or tour.race.is_over()
      or (not is_assisted and news.any(item => item.is_urgent))
    if not is_last and tour.race.mile() % time_check_miles == 0 {
      news.push(radio.time_check(tour))
    }

    for item in news { text += "Radio, mile {tour.race.mile()}: {item.text}\n" }
    if is_last { break }
  }

  text + "\n" + if tour.race.is_over() { evening(edit tour) } else { bulletin(tour) }
}

fn act(edit tour: Tour, action: Action) -> Text {
  to_go = tour.race.miles_to_go()
  match action {
    :give(order, ids, man) => {
      for id in ids { tour.give(id, order, man) }
      who = wording.series(ids.map(id => copy tour.riders[id].name))
      "{who}: {wording.order_name(tour, order, man)}.\n"
    }
    :make_leader(id) => {
      tour.make_leader(id)
      "{tour.riders[id].name} is now your leader.\n"
    }
    :go(miles) => ride(edit tour, miles else miles_to_bulletin(to_go), is_assisted: false)
    :auto(miles) => ride(edit tour, miles else to_go, is_assisted: true)
  }
}

pub type Reply = acted(Text) | showed(Text) | refused(Text) | quit

pub fn respond(edit tour: Tour, line: Str) -> Reply {
  // Looking at the race doesn't change it, and nor does a line that's refused.
  claim if result is not :acted(_) { identical(tour, old tour) }

  parsed = command.parse(tour, line) catch refusal { return :refused(refusal.reason + "\n") }
  match parsed {
    :act(action) => :acted(act(edit tour, action))
    :look(page) => :showed(show(tour, page))
    :quit => :quit
  }
}
