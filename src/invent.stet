// Invents a union from a seed. The map is always the same, so that a team can learn it. Who lives
// there, and the hour at which each path floods, change with the seed.
import random { Rng }
import ./household { Household, HouseholdId, Livestock }
import ./storm_time { Hour }
import ./union { Footpath, Ground, PathId, Place, PlaceId, Union }

// Seeds are as long as they can be while JavaScript still reads them exactly.
pub const seed_count = 1 << 53

pub type Seed = Int where 0 <= it < seed_count

pub type VillageSize = Int where 3 <= it <= 20

pub data Scenario { union: Union, households: List<Household>, office: PlaceId }

// The shelters have room for everyone between them, but the one nearest the sea is too small.
table Site    | title: Str           | percent_sheltered: Int {
  jelepara    | "Jelepara"           | 0
  notun_char  | "Notun Char"         | 0
  keoratali   | "Keoratali"          | 0
  majher_para | "Majher Para"        | 0
  hatkhola    | "Hatkhola"           | 0
  uttar_para  | "Uttar Para"         | 0
  school      | "Keoratali School"   | 30
  shelter     | "Hatkhola Shelter"   | 45
  madrasa     | "Uttar Para Madrasa" | 45
}

const village_count = 6  // They come first in Site.

table Track  | title: Str           | from: Site   | to: Site     | minutes: u8 | ground: Ground {
  beach      | "the beach track"    | :jelepara    | :notun_char  | 20          | :low
  bamboo     | "the bamboo bridge"  | :jelepara    | :keoratali   | 20          | :low
  embankment | "the old embankment" | :jelepara    | :majher_para | 40          | :middle
  shrimp     | "the shrimp dikes"   | :notun_char  | :keoratali   | 20          | :low
  paddy      | "the paddy path"     | :notun_char  | :majher_para | 30          | :low
  school     | "the school lane"    | :keoratali   | :school      | 10          | :middle
  canal      | "the canal bank"     | :keoratali   | :hatkhola    | 20          | :middle
  sluice     | "the sluice road"    | :majher_para | :hatkhola    | 20          | :middle
  grove      | "the betel grove"    | :majher_para | :uttar_para  | 20          | :middle
  market     | "the market street"  | :hatkhola    | :shelter     | 10          | :high
  brick      | "the brick road"     | :hatkhola    | :uttar_para  | 20          | :high
  madrasa    | "the madrasa lane"   | :uttar_para  | :madrasa     | 10          | :high
}

const given_names: List<Text> = [
  "Abdul", "Amena", "Anjali", "Babul", "Bilkis", "Dulal", "Fatema", "Gopal", "Halima", "Harun",
  "Jamal", "Jorina", "Kulsum", "Mizan", "Nasima", "Nitai", "Rahima", "Rafiq", "Shefali", "Yunus",
]

const cannot_walk_far: List<Text> = [
  "an elderly grandmother",
  "an elderly grandfather",
  "a woman near her due date",
  "a blind uncle",
  "a child who can't walk",
]

const herds: List<Livestock> = [:no_animals, :no_animals, :goats, :cattle]

pub fn scenario(seed: Seed, village_size: VillageSize) -> Scenario {
  var rng = random.new(seed), households = List<Household>()
  for village in 0..village_count {
    for house, name in rng.sample(given_names, village_size) {
      households.push(invent_household(edit rng, name, village, house, village_size))
    }
  }

  population = households.sum(household => household.residents)
  var paths = List<Footpath>()
  for track in Track.all { paths.push(invent_path(edit rng, track)) }

  Scenario {
    union: Union {
      name: "Char Jonaki",
      places: Site.all.map(site => site.place(population)),
      paths,
    },
    households,
    office: Site.hatkhola.id(),
  }
}

fn Site.id(self) -> PlaceId { PlaceId(Int(self)) }

fn Site.place(self, population: Int) -> Place {
  Place { id: @id(), name: @title, capacity: u16((population * @percent_sheltered).ceil_div(100)) }
}

fn invent_path(edit rng: Rng, track: Track) -> Footpath {
  floods_in: Hour? = match track.ground {
    :low => rng.between(4, 5)
    :middle => rng.between(6, 8)
    :high => none
  }

  Footpath {
    id: PathId(Int(track)),
    name: track.title,
    ends: (track.from.id(), track.to.id()),
    minutes: track.minutes,
    ground: track.ground,
    floods_in,
  }
}

// Households are numbered village by village.
fn invent_household(
  edit rng: Rng,
  name: Str,
  village: Int,
  house: Int,
  size: VillageSize,
) -> Household {
  var neighbors = List<HouseholdId>()
  for other in 0..size {
    if other != house { neighbors.push(HouseholdId(village * size + other)) }
  }

  trust_count = rng.between(1, min(3, neighbors.size))
  kin_village = (village + rng.between(1, village_count - 1)) % village_count
  kin = HouseholdId(kin_village * size + rng.below(size))
  Household {
    id: HouseholdId(village * size + house),
    name,
    village: PlaceId(village),
    residents: rng.between(2, 8),
    escort_for: if rng.chance(0.15) { rng.choice(cannot_walk_far) } else { none },
    is_outlying: rng.chance(0.2),
    livestock: herds[rng.below(herds.size)],
    doubt: rng.between(1, 6),
    trusts: rng.sample(neighbors, trust_count).sorted(),
    relatives: if rng.chance(0.3) { kin } else { none },
  }
}
