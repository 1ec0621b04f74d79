// Small, hand-made pieces for the other tests.
import random
import ./events { VolunteerId }
import ./exercise { Exercise, Seat }
import ./household { Doubt, Household, HouseholdId }
import ./invent
import ./rounds { AtPlace, Escort, Megaphone, Stop, Topic, Visit }
import ./storm { Storm }
import ./storm_hour { play_hour }
import ./union { Footpath, Place, PlaceId, Union }

//   Shore (0) --20 min-- Market (1) --10 min-- School (2), which holds 4
//                                   --30 min-- Madrasa (3), which holds 20
//
// The shore path floods in hour 2. A 40 minute embankment from Shore to School floods in hour 3.
pub fn small_union() -> Union {
  Union {
    name: "Sample",
    places: [
      Place { id: 0, name: "Shore" },
      Place { id: 1, name: "Market" },
      Place { id: 2, name: "School", capacity: 4 },
      Place { id: 3, name: "Madrasa", capacity: 20 },
    ],
    paths: [
      Footpath {
        id: 0,
        name: "the shore path",
        ends: (0, 1),
        minutes: 20,
        ground: :low,
        floods_in: 2,
      },
      Footpath {
        id: 1,
        name: "the school lane",
        ends: (1, 2),
        minutes: 10,
        ground: :high,
        floods_in: none,
      },
      Footpath {
        id: 2,
        name: "the north road",
        ends: (1, 3),
        minutes: 30,
        ground: :high,
        floods_in: none,
      },
      Footpath {
        id: 3,
        name: "the embankment",
        ends: (0, 2),
        minutes: 40,
        ground: :middle,
        floods_in: 3,
      },
    ],
  }
}

// A family of three in Shore, with nothing but its doubt to hold it back.
pub fn family(id: HouseholdId, doubt: Doubt) -> Household {
  Household { id, name: "Family {id}", village: 0, residents: 3, doubt }
}

pub fn frail_family(id: HouseholdId, doubt: Doubt) -> Household {
  Household { ..family(id, doubt), escort_for: "a grandmother" }
}

pub fn megaphone(place: PlaceId, shelter: PlaceId? = none) -> Stop {
  :megaphone(Megaphone { place, shelter })
}

pub fn visit(household: HouseholdId, about: Topic = :warning, shelter: PlaceId? = none) -> Stop {
  :visit(Visit { household, about, shelter })
}

pub fn escort(household: HouseholdId, shelter: PlaceId? = none) -> Stop {
  :escort(Escort { household, shelter })
}

pub fn walk(place: PlaceId) -> Stop { :walk(AtPlace { place }) }

// Plays some hours in the small union, with a volunteer for each round. They start in Shore.
pub fn played(households: [Household], rounds: [List<Stop>], hours: Int) -> Storm {
  var storm = Storm(small_union(), households), plans = copy rounds
  for _ in rounds { _ = storm.add_volunteer(0) }
  for _ in 0..hours { play_hour(edit storm, edit plans) }
  storm
}

pub fn waits(turns: Size) -> List<Stop> { List.filled(turns, Stop.wait) }

// A storm in an invented union, with its volunteers at the office.
pub fn invented(seed: u32, village_size: invent.VillageSize, volunteers: Int) -> Storm {
  invent.Scenario { union, households, office } = invent.scenario(seed, village_size)
  var storm = Storm(union, households)
  for _ in 0..volunteers { _ = storm.add_volunteer(office) }
  storm
}

// Stops of every kind. They keep to one village at a time, so that the day isn't spent walking.
// Half of the rounds give no directions.
pub fn random_round(edit rng: random.Rng, storm: Storm) -> List<Stop> {
  var round = List<Stop>()
  share_directing = [0.0, 0.0, 0.2, 0.8][rng.below(4)]
  for _ in 0..6 {
    village = PlaceId(rng.below(6))
    here = storm.census.parties.filter(party => party.household.village == village)
    for _ in 0..8 {
      id = here[rng.below(here.size)].household.id
      place = PlaceId(rng.below(storm.census.union.places.size))
      shelter = if rng.chance(share_directing) {
        rng.choice(storm.census.union.shelters())
      } else {
        none
      }

      stops = [
        megaphone(village, shelter),
        visit(id, :warning, shelter),
        visit(id, :livestock, shelter),
        visit(id, :relatives, shelter),
        escort(id, shelter),
        escort(id, shelter),
      ]
      round.push(if rng.chance(0.05) { walk(place) } else { stops[rng.below(stops.size)] })
    }
  }

  round.filter(stop => stop.mistake(storm.census) is none)
}

// Random rounds seldom meet a household on its way. So this may add volunteers who stand in a
// village all day, and call directions in about half of the turns.
pub fn add_criers(edit rng: random.Rng, edit storm: Storm, edit plans: List<List<Stop>>) {
  shelters = storm.census.union.shelters()
  for _ in 0..[0, 0, 2, 6][rng.below(4)] {
    village = PlaceId(rng.below(6))
    _ = storm.add_volunteer(village)
    var round = waits(rng.below(40))
    while round.size < 48 {
      round.push(if rng.chance(0.5) { megaphone(village, rng.choice(shelters)) } else { :wait })
    }

    plans.push(round)
  }
}

// Wraps a storm in an exercise, in which every volunteer is called Bo.
pub fn exercise_of(take storm: Storm) -> Exercise {
  seats = storm.census.posts.map(_ => some(Seat { member: "bo", name: "Bo" }))
  Exercise { title: "Drill", trainer: "ann", code: "code", seed: 0, office: 0, storm, seats }
}

// A workshop with three households a village and one volunteer, played to landfall. `rounds` has
// the hours in which they plan a round.
pub fn workshop(seed: u32, rounds: [(Int, List<Stop>)]) -> Exercise {
  team_workshop(seed, [copy rounds])
}

// The same, with each volunteer's rounds, in the order in which they join.
pub fn team_workshop(seed: u32, team: [List<(Int, List<Stop>)>]) -> Exercise {
  var exercise = Exercise("Drill", "ann", "code", seed, 3, :workshop)
  for at in 0..team.size { _ = exercise.enroll("bo{at}", "Bo") }
  for hour in 1..=8 {
    for at, rounds in team {
      for (planned_in, round) in rounds {
        if planned_in == hour { exercise.plan(VolunteerId(at), round) }
      }
    }

    exercise.play_by_hand(hour, Moment.epoch())
  }

  exercise
}

// A whole storm, played at random by four volunteers.
pub fn random_storm(seed: u32) -> Storm { random_storm_until(seed, 480).0 }

// The same storm as the turn at `minute` begins, and what's left of its rounds.
pub fn random_storm_until(seed: u32, minute: Int) -> (Storm, List<List<Stop>>) {
  var storm = invented(seed, 4, 4), rng = random.new(seed), plans = List<List<Stop>>()
  for _ in 0..4 { plans.push(random_round(edit rng, storm)) }
  while storm.census.minute < minute { storm.play_turn(edit plans) }
  (storm, plans)
}
