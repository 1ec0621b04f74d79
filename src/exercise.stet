// One team's exercise.
import ./invent { Scenario, VillageSize }
import ./storm { Storm }
import ./union { PlaceId }

pub type Title = Text where 1 <= it.char_count() <= 120

pub data Exercise {
  title: Title,
  trainer: Text,
  seed: u32,
  office: PlaceId,  // Where volunteers start.
  storm: Storm,
}

pub fn Exercise.new(
  take title: Title,
  trainer: Str,
  seed: u32,
  village_size: VillageSize,
) -> Exercise {
  Scenario { union, households, office } = invent.scenario(seed, village_size)
  Exercise { title, trainer, seed, office, storm: Storm(union, households) }
}

// Returns the hour that's being planned, or none after landfall.
pub fn Exercise.hour(self) -> Int? {
  if @storm.census.is_over() { none } else { @storm.census.hour() }
}
