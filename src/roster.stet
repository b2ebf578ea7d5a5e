// Generates the teams. A rider is known everywhere by his id, which is his position in the roster.
import random { Rng }
import ./legs { Burst, Legs, Watts }
import ./road { Kilograms }

pub const team_size = 7
pub const team_count = 8
pub const field_size = team_size * team_count
pub const player_team = 0

pub type RiderId = Int where 0 <= it < field_size
pub type TeamId = Int where 0 <= it < team_count

// `kick` is his speed in a finishing sprint, on no particular scale.
pub table Role | title: Str    | weight: Int | watts: Int | burst: Int | kick: Int {
  captain      | "captain"     | 65          | 400        | 21_000     | 70
  climber      | "climber"     | 60          | 360        | 18_000     | 58
  all_rounder  | "all-rounder" | 69          | 395        | 25_000     | 80
  engine       | "engine"      | 79          | 425        | 21_000     | 66
  sprinter     | "sprinter"    | 76          | 385        | 31_000     | 100
}

const line_up: [Role; team_size] = [
  :captain,
  :climber,
  :climber,
  :all_rounder,
  :engine,
  :engine,
  :sprinter,
]

pub data Rider { name: Text, role: Role, weight: Kilograms, kick: Int, legs: Legs }

pub const team_names: List<Text> = [
  "Kestrel", "Bianco", "Nordlys", "Solara", "Tramway", "Vulcan", "Orchard", "Marlin",
]

// The player's riders start with different letters, so that one letter is enough to name them.
const player_names: List<Text> = ["Arden", "Brandt", "Costa", "Duval", "Eklund", "Ferro", "Garay"]

const rival_names: List<Text> = [
  "Haas", "Hidalgo", "Holm", "Ibarra", "Ivanov", "Jansen", "Joubert", "Kato", "Keane", "Kovac",
  "Laurent", "Lindt", "Lozano", "Maes", "Mensah", "Moretti", "Navarro", "Novak", "Nygaard",
  "Okafor", "Olsen", "Ortega", "Peeters", "Petit", "Pinto", "Quiroga", "Rask", "Reyes", "Rinaldi",
  "Roux", "Sandoval", "Sato", "Simonet", "Stahl", "Tesfay", "Thorne", "Toledo", "Ulmer", "Urrutia",
  "Vance", "Verhaeg", "Vidal", "Walsh", "Weiss", "Wojcik", "Yanez", "Yilmaz", "Zanetti", "Zeman",
]

pub fn team_of(id: RiderId) -> TeamId { id / team_size }

pub fn everyone() -> List<RiderId> {
  claim result.size == field_size and every at, id in result { id == at }

  List.filled_by(field_size, id => RiderId(id))
}

// By team.
pub fn captains() -> List<RiderId> {
  claim result.size == team_count and every team, id in result { team_of(id) == team }

  List.filled_by(team_count, team => members_of(TeamId(team))[0])
}

// The captain comes first.
pub fn members_of(team: TeamId) -> List<RiderId> {
  List.filled_by(team_size, at => RiderId(team * team_size + at))
}

// `talent` is in thousandths of the usual power for his role and weight.
fn new_rider(edit rng: Rng, take name: Text, role: Role, talent: Int) -> Rider {
  weight: Kilograms = role.weight + rng.between(-2, 2)
  watts: Watts = role.watts * weight / role.weight * talent / 1000
  burst: Burst = role.burst + rng.between(-20, 20) * 100
  Rider { name, role, weight, kick: role.kick + rng.between(-6, 6), legs: Legs(watts, burst) }
}

pub fn generate(edit rng: Rng) -> List<Rider> {
  claim result.size == field_size

  // The player's captain is good, but two others are better, so he needs his team to win.
  var talents: List<Int> = [1016, 1009, 996, 993, 989, 985, 980], rivals = copy rival_names
  rng.shuffle(edit talents)
  talents.insert(player_team, 1000)
  rng.shuffle(edit rivals)
  names = player_names + rivals

  List.filled_by(field_size, id => {
    role = line_up[id % team_size]
    talent = if role == :captain { talents[team_of(id)] } else { rng.between(975, 1015) }
    new_rider(edit rng, names[id], role, talent)
  })
}
