// Races on made-up roads, for the tests of several modules.
import random
import ./legs { Legs }
import ./race { Race, put_at }
import ./road { Road, furlongs_per_mile }
import ./roster { Rider }
import ./route { Stage, Terrain, Weeks }
import ./tour { Tour, morning_of, race_in }

pub const flat = Road {}
pub const steep = Road { grade: 80 }

pub fn riders() -> List<Rider> {
  var rng = random.new(1)
  roster.generate(edit rng)
}

// Each part is a number of miles, and the road for them.
pub fn race_over(parts: [(Int, Road)], terrain: Terrain = :flat) -> Race {
  miles = parts.flat_map(((length, road)) => List.filled(length, road))
  Race(Stage { from: "Here", to: "There", terrain, miles }, riders(), roster.captains())
}

pub fn ride(edit race: Race, miles: Int) {
  for _ in 0..miles * furlongs_per_mile { race.ride_furlong() }
}

// He rides a little below his threshold, with nothing to eat, until his fuel is down to this.
pub fn burn_fuel(edit legs: Legs, percent: Int) {
  while legs.fuel_percent() > percent { legs.spend(190 * 240 + min(7_000, legs.fuel), 240_000) }
}

// The cars direct the rest of today's stage. After each mile, `watch` is shown the race as it was a
// mile ago, and the tour as it is now.
pub fn watch_stage(edit tour: Tour, is_assisted: Bool, watch: fn(Race, Tour)) {
  while not tour.race.is_over() {
    tour.direct_teams(is_assisted)
    before = copy tour.race
    tour.ride_mile()
    watch(before, tour)
  }
}

pub fn ride_stage(edit tour: Tour, is_assisted: Bool) {
  watch_stage(edit tour, is_assisted, (_, _) => {})
}

// Watches each mile of a one-week tour that the assistant directs.
pub fn watch_tour(seed: Int, watch: fn(Race, Tour)) {
  var tour = Tour(seed, 1)
  while not tour.is_over() {
    watch_stage(edit tour, is_assisted: true, watch)
    tour.finish_stage()
  }
}

// A tour, some of whose stages have been ridden.
pub fn after_stages(count: Int, seed: Int = 1, weeks: Weeks = 1, is_assisted: Bool = true) -> Tour {
  var tour = Tour(seed, weeks)
  for _ in 0..count {
    ride_stage(edit tour, is_assisted)
    tour.finish_stage()
  }

  tour
}

// Bianco's fourth rider has 19:02.3, and Kestrel's 19:14.8, though their first has 19:00.0.
pub fn at_mile_ten_of_a_team_trial() -> Tour {
  var tour = morning_of(:team_trial)
  var clocks: List<Size> = [
    1_154_800, 1_154_800, 1_154_000, 1_154_800, 1_140_000, 1_154_800, 1_190_000,
  ]
  clocks += List.filled(7, 1_142_300)
  for team in 2..8 { clocks += List.filled(7, Size(1_220_000 - team * 5_000)) }
  put_at(edit race_in(edit tour), 10, clocks)
  tour
}
