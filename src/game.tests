import ./fixtures { after_stages }
import ./race { Order }
import ./roster { RiderId }
import ./route { Terrain }
import ./tour { morning_of }

fn say(edit tour: Tour, line: Str) -> Text {
  match respond(edit tour, line) {
    :acted(text) | :showed(text) | :refused(text) => text
    :quit => "quit"
  }
}

// Types each line in turn, and returns the reply to the last.
fn say_all(edit tour: Tour, lines: [Str]) -> Text {
  var reply = ""
  for line in lines { reply = say(edit tour, line) }
  reply
}

test "an empty line rides to the next bulletin" {
  var tour = Tour(7, 1)
  expect say(edit tour, "").contains("--- Stage 1, mile 5, ")
  expect say(edit tour, "go 3").contains("--- Stage 1, mile 8, ")
}

// The miles to go at each bulletin from here on.
fn bulletins_from(miles_to_go: Int) -> List<Int> {
  var to_go = miles_to_go, bulletins = List<Int>()
  while to_go > 0 {
    to_go -= miles_to_bulletin(to_go)
    bulletins.push(to_go)
  }

  bulletins
}

test "bulletins come every five miles, every two in the last ten, and then every mile" {
  expect bulletins_from(each(21..=25)).last_items(7) == [10, 8, 6, 4, 2, 1, 0]
  expect bulletins_from(21)[..3] == [16, 11, 10]
  expect bulletins_from(9) == [7, 5, 3, 2, 1, 0]
}

test "urgent news cuts a long ride short, but not the assistant's" {
  var tour = Tour(7, 1)
  _ = say(edit tour, "push arden")
  expect say(edit tour, "go 9223372036854775807").contains("--- Stage 1, mile ")
  expect tour.results.is_empty()

  text = say(edit tour, "auto")
  expect ["Result of stage 1", "Overall after stage 1", "=== Stage 2 of 7"].all(
    part => text.contains(part)
  )
}

test "a rival who rides past the favorites has a gap, and that stops the ride" {
  var tour = after_stages(6, seed: 406)
  _ = say(edit tour, "auto 38")
  text = say(edit tour, "go 5")
  expect text.contains("Radio, mile 39: Lozano has a gap.\n") and tour.race.mile() == 39
  expect text.contains(": Navarro, Sandoval, Joubert and Verhaeg are back with the favorites.\n")
  expect text.contains("  B  +0:30  Lozano\n  C  +1:31  ")
  expect tour.race.find_favorites(tour.race.groups()) == 2
}

test "the player's leader has a gap too, if he rides past the favorites" {
  set_time_limit(120s)
  var tour = after_stages(13, seed: 70, weeks: 3)
  text = say(edit tour, "auto 74")
  expect text.contains("Radio, mile 74: Arden* and Peeters have a gap.\n")
  expect text.contains("Radio, mile 74: Moretti is back with the favorites.\n")
}

test "when the race splits, the radio counts the group that has the most contenders" {
  (seed, stage, mile, count) =
    each((109, 6, 50, 13), (469, 2, 67, 11), (469, 2, 70, 5), (84, 7, 41, 23))

  var tour = after_stages(stage - 1, seed)
  expect say(edit tour, "auto")
    .contains("Radio, mile {mile}: The race splits, leaving {count} in the favorites' group.\n")
}

test "after the assistant's miles, his last orders stand" {
  var tour = Tour(7, 1)
  expect say(edit tour, "auto 12").contains("--- Stage 1, mile 12, ")
  orders = tour.race.racers[..7].map(racer => racer.standing_order())
  expect orders.has(:guard)

  _ = say(edit tour, "go 1")
  expect tour.race.racers[..7].map(racer => racer.standing_order()) == orders
}

test "a guard who's made leader stops guarding" {
  var tour = Tour(7, 1)
  _ = say(edit tour, "guard helpers")
  expect say(edit tour, "leader garay") == "Garay is now your leader.\n"
  expect tour.race.racers[6].order == :mark
}

test "a guard who's sent for food and then made leader still brings it" {
  var tour = Tour(7, 1)
  _ = say_all(edit tour, ["guard e", "fetch e", "leader e"])
  expect say(edit tour, "go 1").contains("Eklund* brings food")
  expect tour.race.racers[4].order == :mark
}

test "a new leader's guarding becomes marking, and every other order stands" {
  var tour = Tour(7, 1)
  for order in [each(Order.all), each(Order.all)] { _ = say(edit tour, "{order.name} d e") }
  before = copy tour.race.racers
  _ = say(edit tour, "leader e")
  for id, racer in tour.race.racers {
    orders: List<Order> = [before[id].order, before[id].standing_order()]
    expect [racer.order, racer.standing_order()][..]
      == orders.map(order => if id == 4 and order == :guard { Order.mark } else { order })
  }
}

test "a guard who runs out of fuel stops covering his leader" {
  var tour = Tour(2, 1)
  _ = say(edit tour, "guard eklund")
  for _ in 0..72 { _ = say(edit tour, "go 1") }
  (arden, eklund) = (tour.race.racers[0], tour.race.racers[4])
  expect eklund.legs.fuel_percent() == 0 and eklund.last_move?.place == :dropped
  expect arden.last_move?.shelter == 38
}

test "guards cover a leader who's easing, but not one who's leading" {
  (orders, arden, eklund, ferro) = each(
    ("ease a; guard e f", 56, 28, 28),
    ("ease a; guard e", 50, 28, 38),
    ("ease a", 38, 38, 38),
    ("lead a; guard e f", 0, 28, 28),
  )

  var tour = Tour(2, 1)
  for line in "{orders}; go 20".split(';') { _ = say(edit tour, line) }
  expect [0, 4, 5].map(id => tour.race.racers[id].last_move?.shelter else -1)
    == [arden, eklund, ferro]
  expect tour.race.groups().any(group => group.has(0) and group.size > 28)
}

test "a fit rider who's sitting doesn't crawl along with a starving teammate" {
  var tour = Tour(1, 1)
  _ = say(edit tour, "push b")
  while tour.race.mile() < 52 { _ = say(edit tour, "go 1") }
  _ = say_all(edit tour, ["leader b", "guard e", "go 1", "leader a", "sit b e"])
  expect tour.race.racers[1].legs.fuel_percent() == 0 and not tour.race.racers[4].legs.is_hungry()

  while tour.results.is_empty() { _ = say(edit tour, "go") }
  expect tour.results[0].seconds[4] + 300 < tour.results[0].seconds[1]
}

test "after an attack, sitting gains no more time than leading" {
  clocks = ["lead e", "sit e"].map(order => {
    var tour = Tour(1, 1)
    _ = say_all(edit tour, ["attack e", "go 1", order])
    while tour.race.mile() < 9 { _ = say(edit tour, "go 1") }
    expect tour.race.groups()[0] == [4]
    tour.race.racers[4].clock_ms
  })

  expect clocks[0] == clocks[1]
}

test "asking for a page only shows it" {
  var tour = Tour(7, 1)
  _ = say(edit tour, "auto")
  line =
    each("help", "?", "status", "route", "tour", "standings", "results", "results 1", "times a")
  expect respond(edit tour, line) is :showed(_)
}

const no_food = "There's no food to fetch in a time trial. Riders eat what they carry.\n"

test "an order that a trial has no place for is refused, and works again the next day" {
  no_guard = "Each rider is on his own in this time trial, so nobody can guard.\n"
  (terrain, line, reason) = each(
    (Terrain.team_trial, "fetch g", no_food),
    (Terrain.solo_trial, "fetch g", no_food),
    (Terrain.solo_trial, "guard e", no_guard),
  )

  var tour = morning_of(terrain)
  before = copy tour.race
  expect respond(edit tour, line) == :refused(reason) and tour.race == before

  _ = say(edit tour, "auto")
  expect respond(edit tour, line) is :acted(_)
}

test "a team trial takes every order but fetch" {
  var tour = morning_of(:team_trial)
  order = each(Order.all)
  expect (respond(edit tour, "{order.name} e") is :acted(_)) == (order != :fetch)
  expect tour.race.racers[4].order == if order == :fetch { :push } else { order }
}

// The Order column of the team's table, from the captain to the sprinter.
fn orders_shown(edit tour: Tour) -> Text {
  lines = say(edit tour, "status").lines().map(line => copy line).last_items(8)
  from = lines[0].find_bytes("Order") else panic("there's an Order column")
  to = lines[0].find_bytes("Shelter") else panic("there's a Shelter column")
  lines[1..].map(line => copy line[from..to].trim()).join(", ")
}

test "the assistant has a leader who's no longer a contender push in a trial for single riders" {
  set_time_limit(120s)
  tour = after_stages(13, seed: 35, weeks: 3)
  expect tour.stages[12].terrain == :solo_trial and tour.results[12].seconds[0] == 41 * 60 + 10
}

test "the assistant has a leader who was chosen that morning push, and the old one too" {
  var tour = after_stages(8, seed: 58, weeks: 2)
  _ = say_all(edit tour, ["leader duval", "auto 1"])
  expect orders_shown(edit tour) == "push, ease, ease, push, ease, ease, ease"

  _ = say(edit tour, "auto")
  expect tour.results[8].seconds[3] == 40 * 60
}

test "a marker's man is named in the reply and in his row, until he gets another order" {
  var tour = Tour(3, 1)
  expect say(edit tour, "mark arden on simonet") == "Arden: mark Simonet.\n"
  expect orders_shown(edit tour) == "mark Simonet, sit, sit, sit, sit, sit, sit"
  expect say(edit tour, "mark c d on sim") == "Costa and Duval: mark Simonet.\n"
  expect say(edit tour, "mark c on holm") == "Costa: mark Holm.\n"
  expect say(edit tour, "mark arden") == "Arden: mark.\n"
  expect orders_shown(edit tour) == "mark, sit, mark Holm, mark Simonet, sit, sit, sit"
}

test "'on' is refused unless it comes in a mark, between the player's riders and one rival" {
  name_one = "Name one rival after 'on', as in 'mark costa on simonet'."
  (line, reason) = each(
    ("mark arden on", name_one),
    ("mark on simonet", "Say who, as in 'mark costa duval' or 'mark helpers'."),
    ("mark arden on costa", "Costa rides for you. Name a rival after 'on'."),
    ("mark arden on simonet holm", name_one),
    ("mark arden on simonet on holm", name_one),
    ("mark arden on helpers", name_one),
    ("mark arden on all", name_one),
    ("mark arden on nobody", "There's no rider called 'nobody'."),
    ("mark arden on s", "More than one rider's name starts with 's'."),
    ("mark arden holm on simonet", "Holm doesn't ride for you."),
    ("sit arden on simonet", "Only 'mark' takes 'on'."),
    ("fetch arden on simonet", "Only 'mark' takes 'on'."),
    ("leader arden on simonet", "Say again? 'help' lists the orders."),
  )

  var tour = Tour(3, 1)
  before = copy tour.race
  expect respond(edit tour, line) == :refused("{reason}\n") and tour.race == before
}

test "a marker's man outlasts a fetch and a new leader, but not the assistant or the stage" {
  var tour = Tour(3, 1)
  _ = say_all(edit tour, ["mark c on simonet", "fetch c"])
  expect orders_shown(edit tour) == "mark, sit, fetch, sit, sit, sit, sit"
  for line in ["go 1", "leader c"] {
    _ = say(edit tour, line)
    expect orders_shown(edit tour) == "mark, sit, mark Simonet, sit, sit, sit, sit"
  }

  _ = say(edit tour, "auto 1")
  expect tour.race.racers[2].order == :mark and not orders_shown(edit tour).contains("mark ")

  _ = say(edit tour, "mark c on simonet")
  while tour.results.is_empty() {
    expect tour.race.racers[2].man is not none
    _ = say(edit tour, "go")
  }

  expect orders_shown(edit tour) == "sit, sit, mark, sit, sit, sit, sit"
}

test "the assistant leaves a fetch to finish, so the marker goes back to his man for a while" {
  var tour = Tour(3, 1)
  _ = say_all(edit tour, ["mark c on simonet", "fetch c", "auto 1"])
  expect orders_shown(edit tour).contains("mark Simonet")

  _ = say(edit tour, "auto 1")
  expect tour.race.racers[2].man is none
}

const no_man = "Rivals start apart in a time trial, so you can't name one. Plain 'mark' works.\n"

test "naming a man is refused in a team trial, where a plain marker chases" {
  var tour = after_stages(2, seed: 3)
  _ = say_all(edit tour, ["ease e", "go 1"])
  expect respond(edit tour, "mark e on simonet") == :refused(no_man)
  expect orders_shown(edit tour) == "push, push, push, push, ease, push, push"

  _ = say_all(edit tour, ["mark e", "ease f", "go 30", "go 30"])
  expect tour.results[2].seconds[4] == 39 * 60 + 3
  expect say(edit tour, "mark e on simonet") == "Eklund: mark Simonet.\n"
}

test "naming a man is refused from the morning of a trial to its finish" {
  (stage, terrain) = each((3, Terrain.team_trial), (10, Terrain.solo_trial))
  var tour = after_stages(stage - 1, seed: 3, weeks: if stage == 3 { 1 } else { 3 })
  expect tour.race.stage.terrain == terrain
  while tour.results.size < stage {
    before = copy tour.race
    expect respond(edit tour, "mark e on simonet") == :refused(no_man) and tour.race == before
    expect say(edit tour, "mark e") == "Eklund: mark.\n"
    _ = say(edit tour, "go 1")
  }
}

// README.md shows this as its example.
test "a bulletin gives the break, the teams that are chasing it, and the player's riders" {
  var tour = Tour(7, 1)
  expect say_all(edit tour, ["guard eklund ferro", "go 40", "fetch g", "go 10"]) == """
    Radio, mile 41: Garay* brings food for 6 teammates.

    --- Stage 1, mile 50, 52 to go ---
      A  front  Sandoval, Reyes and Walsh
      B  +2:14  53 riders, with all the contenders; 4 teams working
    Road: level, tailwind. In 49 miles: crosswind for 3 miles.
      Rider                Grp  Order  Shelter  Burst      Fuel       Food  Fatigue
    > Arden   captain      B    mark       56%  ##### 100  ####.  74     2       2%
      Brandt  climber      B    sit        38%  ##### 100  ####.  87     2       6%
      Costa   climber      B    sit        38%  ##### 100  ####.  87     2       6%
      Duval   all-rounder  B    sit        38%  ##### 100  ####.  79     2       5%
      Eklund  engine       B    guard      28%  ####.  78  ####.  84     1       8%
      Ferro   engine       B    guard      28%  ####.  77  ####.  81     1       8%
      Garay   sprinter     B    sit        38%  ####.  88  ####.  73     2       8%

    """
}

// A rider's row in the team's table, word by word and without its gauges.
fn row_of(bulletin: Str, id: RiderId) -> List<Text> {
  row = bulletin.lines().last_items(7)[id]
  row.words().filter(word => word[0] is not '>' | '#' | '.').map(word => copy word)
}

test "an attacker who's sent for food feeds those who went with him, and then leads" {
  (attack, whom) = each(("attack e", "himself alone"), ("attack e f", "1 teammate"))
  var tour = Tour(1, 1)
  text = say_all(edit tour, [attack, "go 1", "fetch e", "go 1"])
  expect text.contains("Radio, mile 2: Eklund* brings food for {whom}.\n")

  [_, _, _, order, _, _, _, food, _] = row_of(text, 4) else panic("a row has nine words")
  expect order == "lead" and food == "2"
}

test "a contender gets no line just because the favorites' title passes to a group behind him" {
  var tour = after_stages(3, seed: 21)
  _ = say(edit tour, "auto 80")
  expect tour.race.groups()[1] == [0] and tour.race.find_favorites(tour.race.groups()) == 0

  text = say(edit tour, "auto 1")
  expect text.contains("  B   +0:22  Arden*\n  C   +0:40  ") and not text.contains("Radio")
  expect tour.race.find_favorites(tour.race.groups()) == 2
}

test "a rider who has just been left alone still shows the shelter of his last furlong" {
  var tour = after_stages(6, seed: 24)
  text = say(edit tour, "auto 73")
  expect text.contains("  E   +1:15  Arden*\n") and row_of(text, 0)[4] == "15%"
  expect text.contains("  and 12 others off the back\nRoad: ")
}

test "a road stage is won in a bunch sprint, from a small group or alone" {
  var tour = Tour(22, 1)
  stages = List.filled_by(7, _ => say(edit tour, "auto"))
  expect stages[0].contains("\nLozano wins in Espenay in a bunch sprint!\n")
  expect stages[2].contains("\nPetit wins in Querilly from a group of 5!\n")
  expect stages[5].contains("\nNavarro wins in Rochanches alone, by 0:05!\n")
}

test "a tour ends with a verdict on the team's best place and its stage wins" {
  yellow = "The yellow jersey is yours. One name goes on the trophy, and seven riders won it."
  (seed, place, wins, verdict) = each(
    (53, "1st", "2 stages", yellow),
    (
      22,
      "3rd",
      "0 stages",
      "A place on the podium. The sponsor is already asking about next year.",
    ),
    (24, "5th", "1 stage", "No podium, but you won't go home empty-handed."),
    (21, "4th", "0 stages", "Nothing for the trophy cabinet, but all seven made it home."),
  )

  var tour = after_stages(6, seed)
  expect say(edit tour, "auto")
    .ends_with("Arden*, {place} overall, and your team won {wins}.\n{verdict}\n")
}

test "a rest day is announced on the first morning of the second week, and on no other" {
  set_time_limit(120s)
  weeks = each(1, 2)
  var tour = Tour(7, weeks)
  expect not welcome(tour, 7).contains("rest day")
  for stage in 1..=7 * weeks {
    text = say(edit tour, "auto")
    if weeks == 2 and stage == 7 {
      expect text.contains("A rest day eases everyone's legs.\n\n=== Stage 8 of 14")
    } else {
      expect not text.contains("rest day")
    }
  }
}

test "'leader' and 'times' ask who is meant" {
  word = each("leader", "times")
  var tour = Tour(3, 1)
  expect respond(edit tour, word) == :refused("Say who, as in '{word} costa'.\n")
}

test "in a trial, a line with 'on' is refused for the first thing that's wrong with it" {
  (line, reason) = each(
    ("mark e on costa", no_man),
    ("mark e on", no_man),
    ("sit e on simonet", "Only 'mark' takes 'on'.\n"),
    ("fetch e on simonet", no_food),
  )

  var tour = after_stages(2, seed: 3)
  expect respond(edit tour, line) == :refused(reason)
}

test "the help names every order" {
  expect Order.all.all(order => help.contains("  {order.name} WHO"))
  expect help.contains("  mark WHO on NAME")
}

test "the help says how both kinds of time trial are timed" {
  expect help.contains("a team's time is its fourth rider's") and help.contains("gets his own time")
}

test "the help says why a marker can't be given a man in a time trial" {
  expect help.contains("Rivals start apart, so 'mark WHO on NAME' is refused.")
}

test "the help warns of when a leader gets no cover" {
  expect help.contains("He gets no cover while he leads, pushes, attacks, chases or\n")
}

table Who  | word: Str {
  captain  | "a"
  climbers | "b c"
  engine   | "e"
  sprinter | "g"
  helpers  | "helpers"
  team     | "all"
}

table Other | line: Str {
  status    | "status"
  route     | "route"
  itinerary | "tour"
  standings | "standings"
  results   | "results"
  times     | "times a"
  auto      | "auto"
  far       | "go 200"
}

type Line =
  | give(Order, Who)
  | mark(Who, RiderId)
  | leader(Who)
  | go(u8)
  | other(Other)
  | noise(Text)

test "whatever is typed, the reply is whole lines, and the stage can be finished" (
  seed: u8,
  lines: List<Line>,
) {
  set_time_limit(120s)
  expect_whole_lines(Tour(seed, 1), lines)
}

// A trial is short, so more lines than this would only ride the stages after it.
type FewLines = List<Line> where it.size <= 24

test "whatever is typed in a time trial, the reply is whole lines, and it can be finished" (
  seed: u8,
  lines: FewLines,
) {
  set_time_limit(120s)
  expect_whole_lines(morning_of(each(Terrain.team_trial, Terrain.solo_trial), seed), lines)
}

fn expect_whole_lines(take tour: Tour, lines: [Line]) {
  for line in lines {
    typed = match line {
      :give(order, who) => "{order.name} {who.word}"
      :mark(who, man) => "mark {who.word} on {tour.riders[man].name}"
      :leader(who) => "leader {who.word}"
      :go(miles) => "go {miles}"
      :other(other) => "{other.line}"
      :noise(text) => copy text
    }

    reply = say(edit tour, typed)
    expect reply == "quit" or reply.ends_with("\n")
  }

  day = tour.results.size
  _ = say(edit tour, "auto")
  expect tour.results.size == min(day + 1, tour.stages.size)
}
