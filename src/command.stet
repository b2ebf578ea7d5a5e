// Reads a line from the player.
import printf
import ./race { Order, is_allowed, may_have_man }
import ./roster { RiderId, everyone, player_team, team_of }
import ./tour { Tour }

pub type Miles = Int where it >= 1

pub type Action =
  | give(Order, List<RiderId>, man: RiderId?)
  | make_leader(RiderId)
  | go(Miles?)
  | auto(Miles?)

// A stage is given by its position in the tour, from 0.
pub type Page = help | status | route | itinerary | standings | results(Int) | times(RiderId)

pub type Command = act(Action) | look(Page) | quit

pub data Refusal { reason: Text }

fn quoted(word: Str) -> Text { "'{printf.replace_control_chars(word)}'" }

// Any start of a name will do, if it fits only one rider. The star that's printed may be typed too.
fn find_rider(tour: Tour, word: Str) -> RiderId {
  start = word.trim_suffix("*")
  found = everyone().filter(id => tour.riders[id].name.lower_ascii().starts_with(start))
  if found is [id] { return id }

  if found.is_empty() {
    fail Refusal { reason: "There's no rider called {quoted(word)}." }
  }

  fail Refusal { reason: "More than one rider's name starts with {quoted(word)}." }
}

fn find_own_rider(tour: Tour, word: Str) -> RiderId {
  claim if succeeds { team_of(result) == player_team }

  id = find_rider(tour, word)
  if team_of(id) != player_team {
    fail Refusal { reason: "{tour.riders[id].name} doesn't ride for you." }
  }

  id
}

// Reads the words after 'on'.
fn parse_man(tour: Tour, order: Order, words: [Str]) -> RiderId {
  if order != :mark { fail Refusal { reason: "Only 'mark' takes 'on'." } }
  if tour.race.stage.is_trial() {
    fail Refusal {
      reason: "Rivals start apart in a time trial, so you can't name one. Plain 'mark' works.",
    }
  }

  if words is not [_] or words[0] is "all" | "helpers" {
    fail Refusal { reason: "Name one rival after 'on', as in 'mark costa on simonet'." }
  }

  id = find_rider(tour, words[0])
  if team_of(id) == player_team {
    fail Refusal { reason: "{tour.riders[id].name} rides for you. Name a rival after 'on'." }
  }

  id
}

fn parse_order(tour: Tour, order: Order, words: [Str]) -> Action {
  claim if succeeds { is_allowed(order, tour.race.start()) }

  // Only the player's riders get the order, and any man of theirs is a rival whom they can mark.
  claim if succeeds {
    result is :give(_, riders, rival) and every id in riders {
      team_of(id) == player_team and may_have_man(id, order, rival, tour.race.start())
    }
  }

  if not is_allowed(order, tour.race.start()) {
    fail Refusal {
      reason: if order == :fetch {
        "There's no food to fetch in a time trial. Riders eat what they carry."
      } else {
        "Each rider is on his own in this time trial, so nobody can guard."
      },
    }
  }

  on = words.find("on")
  man: RiderId? = if on is some(at) { parse_man(tour, order, words[at + 1..]) } else { none }
  who = words[..(on else words.size)]
  if who.is_empty() {
    fail Refusal { reason: "Say who, as in '{order.name} costa duval' or '{order.name} helpers'." }
  }

  team = roster.members_of(player_team)
  var ids = List<RiderId>()
  for word in who {
    named = match word {
      "all" => copy team
      "helpers" => team.filter(id => id != tour.leader())
      else => [find_own_rider(tour, word)]
    }

    for id in named { ids.push_unique(id) }
  }

  if order == :guard and ids.has(tour.leader()) {
    fail Refusal {
      reason: "{tour.riders[tour.leader()].name} is your leader, and can't guard himself.",
    }
  }

  :give(order, ids, man)
}

fn parse_miles(word: Str) -> Miles {
  count = word.to_int() else 0
  Miles.of(count) else fail Refusal { reason: "{quoted(word)} isn't a number of miles." }
}

fn stages_ridden(tour: Tour) -> Int {
  if tour.results.is_empty() { fail Refusal { reason: "No stage has finished yet." } }
  tour.results.size
}

fn parse_stage(tour: Tour, word: Str) -> Int {
  ridden = stages_ridden(tour)
  if word.to_int() is some(number) and 1 <= number <= ridden { return number - 1 }
  fail Refusal { reason: "Give a stage from 1 to {ridden}." }
}

fn parse_page(tour: Tour, words: [Str]) -> Page? {
  match words {
    ["help"] | ["?"] => :help
    ["status"] => :status
    ["route"] => :route
    ["tour"] => :itinerary
    ["results"] => :results(stages_ridden(tour) - 1)
    ["results", stage] => :results(parse_stage(tour, stage))
    ["standings"] => {
      _ = stages_ridden(tour)
      :standings
    }
    ["times", rider] => {
      _ = stages_ridden(tour)
      :times(find_rider(tour, rider))
    }
    else => none
  }
}

fn parse_action(tour: Tour, words: [Str]) -> Action {
  if words.first() is some(verb) and Order.from_name(verb) is some(order) {
    return parse_order(tour, order, words[1..])
  }

  match words {
    [] | ["go"] => :go(none)
    ["go", miles] => :go(parse_miles(miles))
    ["auto"] => :auto(none)
    ["auto", miles] => :auto(parse_miles(miles))
    ["leader", rider] => :make_leader(find_own_rider(tour, rider))
    ["leader" | "times"] => fail Refusal { reason: "Say who, as in '{words[0]} costa'." }
    else => fail Refusal { reason: "Say again? 'help' lists the orders." }
  }
}

pub fn parse(tour: Tour, line: Str) -> Command {
  plain = line.lower_ascii().replace(",", " ")
  words = plain.words().list()
  if words is ["quit"] { return :quit }

  command: Command = if parse_page(tour, words) is some(page) {
    :look(page)
  } else {
    :act(parse_action(tour, words))
  }

  if tour.is_over() and command is :act(_) | :look(:status) | :look(:route) {
    fail Refusal {
      reason: "The tour is over. There's still 'standings', 'results', 'times', 'tour' and 'quit'.",
    }
  }

  command
}
