// Storms in invented unions, played at random, for the tests that take a seed.
import random
import ./invent
import ./rounds { Stop }
import ./samples { escort, megaphone, visit, waits, walk }
import ./storm { Storm }
import ./union { PlaceId }

// A storm in an invented union, with its volunteers at the office.
pub fn invented(seed: u32, village_size: invent.VillageSize, volunteers: Int) -> Storm {
  invent.Scenario { union, households, office } = invent.scenario(seed, village_size)
  var storm = Storm(union, households)
  for _ in 0..volunteers { _ = storm.add_volunteer(office) }
  storm
}

// Stops of every kind. They keep to one village at a time, so that the day isn't spent walking.
// Half of the rounds give no directions.
pub fn random_round(edit rng: random.Rng, storm: Storm) -> List<Stop> {
  var round = List<Stop>()
  share_directing = [0.0, 0.0, 0.2, 0.8][rng.below(4)]
  for _ in 0..6 {
    village = PlaceId(rng.below(6))
    here = storm.census.parties.filter(party => party.household.village == village)
    for _ in 0..8 {
      id = here[rng.below(here.size)].household.id
      place = PlaceId(rng.below(storm.census.union.places.size))
      shelter = if rng.chance(share_directing) {
        rng.choice(storm.census.union.shelters())
      } else {
        none
      }

      stops = [
        megaphone(village, shelter),
        visit(id, :warning, shelter),
        visit(id, :livestock, shelter),
        visit(id, :relatives, shelter),
        escort(id, shelter),
        escort(id, shelter),
      ]
      round.push(if rng.chance(0.05) { walk(place) } else { stops[rng.below(stops.size)] })
    }
  }

  round.filter(stop => stop.mistake(storm.census) is none)
}

// Random rounds seldom meet a household on its way. So this may add volunteers who stand in a
// village all day, and call directions in about half of the turns.
pub fn add_criers(edit rng: random.Rng, edit storm: Storm, edit plans: List<List<Stop>>) {
  shelters = storm.census.union.shelters()
  for _ in 0..[0, 0, 2, 6][rng.below(4)] {
    village = PlaceId(rng.below(6))
    _ = storm.add_volunteer(village)
    var round = waits(rng.below(40))
    while round.size < 48 {
      round.push(if rng.chance(0.5) { megaphone(village, rng.choice(shelters)) } else { :wait })
    }

    plans.push(round)
  }
}

// A whole storm, played at random by four volunteers.
pub fn random_storm(seed: u32) -> Storm { random_storm_until(seed, 480).0 }

// The same storm as the turn at `minute` begins, and what's left of its rounds.
pub fn random_storm_until(seed: u32, minute: Int) -> (Storm, List<List<Stop>>) {
  var storm = invented(seed, 4, 4), rng = random.new(seed), plans = List<List<Stop>>()
  for _ in 0..4 { plans.push(random_round(edit rng, storm)) }
  while storm.census.minute < minute { storm.play_turn(edit plans) }
  (storm, plans)
}
