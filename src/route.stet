// Generates the tour's stages.
import random { Rng }
import ./groups { Start }
import ./road { Road, Wind }

pub const stages_per_week = 7

pub type Weeks = Int where 1 <= it <= 3

pub table Terrain | title: Str        | start: Start {
  flat            | "flat"            | :mass
  hills           | "hills"           | :mass
  mountains       | "mountains"       | :mass
  team_trial      | "team time trial" | :teams
  solo_trial      | "time trial"      | :singles
}

// `foot` and `top` are in miles from the start, and `grade` is the average.
pub data Climb { name: Text, foot: Int, top: Int, grade: Int }

pub data Stage {
  from: Text,
  to: Text,
  terrain: Terrain,
  miles: List<Road> = [],
  climbs: List<Climb> = [],
}

const name_starts: List<Text> = [
  "Aub", "Bel", "Cast", "Dor", "Esp", "Font", "Gal", "Haut", "Is", "Jarn", "Lav", "Mir", "Nev",
  "Orm", "Peyr", "Quer", "Roch", "Sab", "Tour", "Val",
]

const name_ends: List<Text> = [
  "ac", "agne", "anches", "ard", "elle", "enay", "eron", "esse", "ignan", "illy", "ois", "ouse",
]

// Every place name, in a random order, so that none is used twice.
fn place_names(edit rng: Rng) -> List<Text> {
  var names = name_starts.flat_map(start => name_ends.map(end => start + end))
  rng.shuffle(edit names)
  names
}

fn next_name(edit names: List<Text>) -> Text {
  names.pop() else panic("there are more names than places")
}

// The wind holds for several miles, until the road turns.
fn Stage.add_valley(edit self, edit rng: Rng, length: Int) {
  var wind = Wind.calm
  for mile in 0..length {
    if mile % 9 == 0 {
      wind = [Wind.calm, Wind.calm, Wind.calm, Wind.head, Wind.tail, Wind.cross][rng.below(6)]
    }

    @miles.push(Road { grade: rng.between(-8, 8), wind })
  }
}

fn Stage.add_climb(edit self, edit rng: Rng, take name: Text, length: Int, grade: Int) {
  foot = @miles.size
  for _ in 0..length { @miles.push(Road { grade: grade + rng.between(-15, 15) }) }
  average = @miles[foot..].sum(mile => mile.grade) / length
  @climbs.push(Climb { name, foot, top: @miles.size, grade: average })
}

// Goes back down the climb that has just ended.
fn Stage.add_descent(edit self) {
  climb = @climbs.last() else panic("a descent follows a climb")
  for mile in reverse climb.foot..climb.top { @miles.push(Road { grade: -@miles[mile].grade }) }
}

fn Stage.add_hills(edit self, edit rng: Rng, edit names: List<Text>) {
  for _ in 0..rng.between(4, 5) {
    @add_valley(edit rng, rng.between(9, 16))
    @add_climb(edit rng, "{next_name(edit names)} Hill", rng.between(1, 3), rng.between(50, 85))
    @add_descent()
  }

  if rng.chance(0.4) {
    @add_valley(edit rng, rng.between(4, 8))
    @add_climb(edit rng, "the Wall of {@to}", 1, rng.between(80, 100))
  } else {
    @add_valley(edit rng, rng.between(1, 6))
  }
}

fn Stage.add_mountains(edit self, edit rng: Rng, edit names: List<Text>, ends_at_summit: Bool) {
  @add_valley(edit rng, rng.between(18, 28))
  for _ in 0..2 {
    @add_climb(edit rng, "{next_name(edit names)} Pass", rng.between(5, 8), rng.between(55, 75))
    @add_descent()
    @add_valley(edit rng, rng.between(6, 12))
  }

  name = if ends_at_summit { "Mont {@to}" } else { "{next_name(edit names)} Pass" }
  @add_climb(edit rng, name, rng.between(6, 9), rng.between(70, 88))
  if not ends_at_summit { @add_descent() }
}

// The hill and its descent count toward the length.
fn Stage.add_trial(edit self, edit rng: Rng, edit names: List<Text>) {
  length = rng.between(15, 20)
  @add_valley(edit rng, rng.between(4, 9))
  @add_climb(edit rng, "{next_name(edit names)} Hill", rng.between(1, 2), rng.between(50, 85))
  @add_descent()
  @add_valley(edit rng, length - @miles.size)
}

// Each week opens on the flat and closes on a summit. The first one's time trial is for teams.
fn week_of_terrain(edit rng: Rng, week: Int) -> List<Terrain> {
  trial: Terrain = if week == 0 { :team_trial } else { :solo_trial }
  var middle: List<Terrain> = [:flat, trial, :hills, :hills, :mountains]
  rng.shuffle(edit middle)
  [Terrain.flat] + middle + [Terrain.mountains]
}

pub fn generate(edit rng: Rng, weeks: Weeks) -> List<Stage> {
  var names = place_names(edit rng), stages = List<Stage>()
  var town = next_name(edit names)
  for week in 0..weeks {
    for day, terrain in week_of_terrain(edit rng, week) {
      var stage = Stage { from: town, to: next_name(edit names), terrain }
      match terrain {
        :flat => stage.add_valley(edit rng, rng.between(85, 115))
        :hills => stage.add_hills(edit rng, edit names)
        :mountains => {
          ends_at_summit = day == stages_per_week - 1 or rng.chance(0.4)
          stage.add_mountains(edit rng, edit names, ends_at_summit)
        }
        :team_trial | :solo_trial => stage.add_trial(edit rng, edit names)
      }

      town = stage.to
      stages.push(stage)
    }
  }

  stages
}

pub fn Stage.climb_at(self, mile: Int) -> read Climb? {
  @climbs.first_where(climb => climb.foot <= mile < climb.top)
}

pub fn Stage.is_trial(self) -> Bool { @terrain.start != :mass }
