// A rider's energy. Only this module can change it, and `Legs.spend` is the only way to use any.
//
// He can always make `crawl_watts`. Work above that comes out of his fuel, which food replaces.
// Work above his threshold also comes out of his burst, which refills when he's below it.
import ./road { Joules, Pace }

const crawl_watts = 190
const full_fuel = 700_000  // joules
const ration_joules = 250_000
pub const hungry_below = 30    // percent of full fuel
const exhaustion = 36_000_000  // Fatigue is counted in milliseconds at threshold.

pub type Watts = Int where 300 <= it <= 500
pub type Burst = Int where 10_000 <= it <= 40_000
pub type Percent = Int where 0 <= it <= 100
pub type Form = Int where 950 <= it <= 1050  // in thousandths of his usual power
type Fuel = Int where 0 <= it <= full_fuel
type Fatigue = Int where 0 <= it <= exhaustion

pub type Legs {
  pub readonly fresh_watts: Watts,
  pub readonly full_burst: Burst,
  pub readonly form: Form = 1000,
  pub readonly burst: Joules,
  pub readonly fuel: Fuel = full_fuel,
  pub readonly fatigue: Fatigue = 0,
}
  claim @burst <= @full_burst

pub fn Legs.new(fresh_watts: Watts, full_burst: Burst) -> Legs {
  Legs { fresh_watts, full_burst, burst: full_burst }
}

pub fn Legs.burst_percent(self) -> Int { @burst * 100 / @full_burst }
pub fn Legs.fuel_percent(self) -> Percent { @fuel * 100 / full_fuel }
pub fn Legs.fatigue_percent(self) -> Percent { @fatigue * 100 / exhaustion }
pub fn Legs.is_hungry(self) -> Bool { @fuel_percent() < hungry_below }

// The power that he can hold without using his burst. Fatigue and hunger each take up to a quarter.
pub fn Legs.threshold_watts(self) -> Int {
  claim 150 <= result <= 525

  tiredness = @fatigue * 250 / exhaustion
  hunger = max(hungry_below - @fuel_percent(), 0) * 250 / hungry_below
  rested = @fresh_watts * @form / 1000
  rested * (1000 - tiredness) / 1000 * (1000 - hunger) / 1000
}

// The work that he does in this time by riding at his threshold.
pub fn Legs.steady_joules(self, pace: Pace) -> Int { @threshold_watts() * pace / 1000 }

fn crawl_joules(pace: Pace) -> Int { crawl_watts * pace / 1000 }

pub fn Legs.can_spend(self, work: Joules, pace: Pace) -> Bool {
  work <= @steady_joules(pace) + @burst and work <= crawl_joules(pace) + @fuel
}

// Whether these legs are what's left of `before`, after some work and some rations. Every joule is
// paid for in full, and nothing is borrowed.
pub spec fn Legs.has_paid(self, before: Legs, work: Joules, pace: Pace, rations: Int) -> Bool {
  fuel_used = max(work - crawl_watts * pace / 1000, 0)
  spare = before.steady_joules(pace) - work
  has_paid_in_burst = if spare <= 0 {
    @burst == before.burst + spare
  } else {
    min(before.burst + spare / 3, before.full_burst) <= @burst <= before.burst + spare
  }

  fuel_used <= before.fuel
    and @fuel == before.fuel - fuel_used + rations * ration_joules
    and has_paid_in_burst
    and @fatigue >= before.fatigue
    and (@fresh_watts, @full_burst, @form) == (before.fresh_watts, before.full_burst, before.form)
}

pub fn Legs.spend(edit self, work: Joules, pace: Pace) {
  proved require @can_spend(work, pace)
  claim @has_paid(old self, work, pace, rations: 0)

  spare = @steady_joules(pace) - work
  @burst = if spare <= 0 { @burst + spare } else { min(@burst + spare / 3, @full_burst) }
  @fuel -= max(work - crawl_joules(pace), 0)
  @fatigue = min(@fatigue + strain(work, pace, @fresh_watts), exhaustion)
}

// Fatigue grows with the cube of the effort, so a little shelter saves a lot of it.
fn strain(work: Joules, pace: Pace, fresh_watts: Watts) -> Int {
  claim result >= 0

  effort_percent = work * 1000 / pace * 100 / fresh_watts
  pace * effort_percent * effort_percent * effort_percent / 1_000_000
}

pub fn Legs.has_room_to_eat(self) -> Bool { @fuel + ration_joules <= full_fuel }

// Whether these legs are `before`, with some rations' worth of fuel and no other change.
pub spec fn Legs.has_eaten(self, before: Legs, rations: Int) -> Bool {
  @fuel == before.fuel + rations * ration_joules and identical(self, Legs { ..before, fuel: @fuel })
}

pub fn Legs.eat(edit self) {
  proved require @has_room_to_eat()
  claim @has_eaten(old self, rations: 1)

  @fuel += ration_joules
}

// A night refills burst and fuel, but takes away only a quarter of the fatigue.
pub fn Legs.sleep(edit self, form: Form) {
  claim @burst == @full_burst and @fuel == full_fuel
  claim @fatigue <= old @fatigue and 4 * @fatigue >= 3 * old @fatigue

  @burst = @full_burst
  @fuel = full_fuel
  @fatigue -= @fatigue / 4
  @form = form
}
