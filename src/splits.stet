// How the starters in a time trial compare, at the mile that they've reached.
import ./finish { starter_ms }
import ./race { Race }
import ./roster { RiderId, everyone }
import ./tour { Tour }
import ./wording { Placings, duration, ordinal, starter_name }

const top_riders = 3

// A team is known by its leader.
data Split { id: RiderId, place: Int, seconds: Int }

// From the best down. Starters who are exactly level share a place.
fn splits(race: Race) -> List<Split> {
  starters = if race.start() == :teams { copy race.leaders } else { everyone() }
  times = starters.map(id => (starter_ms(race, id), id)).sorted()
  times.map(((ms, id)) => Split {
    id,
    place: 1 + times.count(((other, _)) => other < ms),
    seconds: ms / 1000,
  })
}

// Lists all the teams, or else the best riders, the contenders and the player's riders.
pub fn comparison(tour: Tour) -> Text {
  var placings = Placings<1>()
  for at, split in splits(tour.race) {
    is_listed = at < top_riders or tour.race.start() == :teams or tour.is_followed(split.id)
    if not is_listed { continue }

    who = starter_name(tour, tour.race.start(), split.id)
    placings.add(split.place, [who], split.seconds)
  }

  placings.text()
}

// The best starter, and the player's team or leader, in one line.
pub fn summary(tour: Tour) -> Text {
  ranked = splits(tour.race)
  own = ranked.first_where(split => split.id == tour.leader()) else panic("the leader has started")
  start = tour.race.start()
  best = "{starter_name(tour, start, ranked[0].id)} is fastest, in {duration(ranked[0].seconds)}."
  if own.id == ranked[0].id { return best }

  gap = duration(own.seconds - ranked[0].seconds)
  "{best} {starter_name(tour, start, own.id)} is {ordinal(own.place)}, at +{gap}."
}
