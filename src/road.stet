// What it costs to ride a stretch of road. The race moves a furlong (an eighth of a mile) at a
// time.

pub const furlongs_per_mile = 8
pub const climbing_grade = 30  // From here up, weight matters more than wind.
const furlong_mm = 201_168
const bike_kg = 8
const drag_kg = 120           // Air drag is in proportion to a rider's weight plus this.
const rolling_resistance = 4  // in thousandths of the weight, like a grade

pub const fastest_ms = 8_000    // 56 mph
pub const slowest_ms = 240_000  // a walking pace

// The time taken over one furlong, so a lower pace is a faster one.
pub type Pace = Int where fastest_ms <= it <= slowest_ms
pub type Grade = Int where -120 <= it <= 120  // in thousandths
pub type Kilograms = Int where 50 <= it <= 90
pub type Shelter = Int where 0 <= it <= 70  // the percentage of air drag that's saved
pub type Joules = Int where 0 <= it <= 100_000

pub table Wind | against_mm_per_second: Int | title: Str {
  calm         | 0                          | "calm"
  head         | 2_500                      | "headwind"
  tail         | -2_500                     | "tailwind"
  cross        | 500                        | "crosswind"
}

pub data Road { grade: Grade = 0, wind: Wind = :calm }

// The work that a rider of this weight does over one furlong. It's 0 if he can freewheel.
pub fn Road.work(self, weight: Kilograms, pace: Pace, shelter: Shelter) -> Joules {
  // Any road can be ridden, slowly enough.
  claim if pace == slowest_ms { result <= 30_000 }

  air_speed = max(furlong_mm * 1000 / pace + @wind.against_mm_per_second, 0)
  drag_millinewtons = (drag_kg + weight) * (air_speed * air_speed / 1000) / 1000
  slope_millinewtons = (weight + bike_kg) * (@grade + rolling_resistance) * 981 / 100
  force = drag_millinewtons * (100 - shelter) / 100 + slope_millinewtons
  max(force, 0) * furlong_mm / 1_000_000
}

// What most of a rider's work is in proportion to: lifting himself and his bike on a climb, and
// air drag elsewhere. So weight counts fully only on a climb.
pub fn load_kg(weight: Kilograms, is_climbing: Bool) -> Int {
  weight + if is_climbing { bike_kg } else { drag_kg }
}

// Slowing down or taking shelter never costs more.
pub proof fn easier_costs_less(
  road: Road,
  weight: Kilograms,
  fast: Pace,
  less: Shelter,
  slow: Pace,
  more: Shelter,
) {
  require fast <= slow and less <= more
  claim road.work(weight, slow, more) <= road.work(weight, fast, less)
}
