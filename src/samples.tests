// Small, hand-made pieces for the other tests: a union, families and stops. Invented unions are in
// workshops.tests and random_storms.tests.
import ./exercise { Exercise, Seat }
import ./household { Doubt, Household, HouseholdId }
import ./rounds { AtPlace, Escort, Megaphone, Stop, Topic, Visit }
import ./storm { Storm }
import ./storm_hour { play_hour }
import ./union { Footpath, Place, PlaceId, Union }

//   Shore (0) --20 min-- Market (1) --10 min-- School (2), which holds 4
//                                   --30 min-- Madrasa (3), which holds 20
//
// The shore path floods in hour 2. A 40 minute embankment from Shore to School floods in hour 3.
pub fn small_union() -> Union {
  Union {
    name: "Sample",
    places: [
      Place { id: 0, name: "Shore" },
      Place { id: 1, name: "Market" },
      Place { id: 2, name: "School", capacity: 4 },
      Place { id: 3, name: "Madrasa", capacity: 20 },
    ],
    paths: [
      Footpath {
        id: 0,
        name: "the shore path",
        ends: (0, 1),
        minutes: 20,
        ground: :low,
        floods_in: 2,
      },
      Footpath {
        id: 1,
        name: "the school lane",
        ends: (1, 2),
        minutes: 10,
        ground: :high,
        floods_in: none,
      },
      Footpath {
        id: 2,
        name: "the north road",
        ends: (1, 3),
        minutes: 30,
        ground: :high,
        floods_in: none,
      },
      Footpath {
        id: 3,
        name: "the embankment",
        ends: (0, 2),
        minutes: 40,
        ground: :middle,
        floods_in: 3,
      },
    ],
  }
}

// A family of three in Shore, with nothing but its doubt to hold it back.
pub fn family(id: HouseholdId, doubt: Doubt) -> Household {
  Household { id, name: "Family {id}", village: 0, residents: 3, doubt }
}

pub fn frail_family(id: HouseholdId, doubt: Doubt) -> Household {
  Household { ..family(id, doubt), escort_for: "a grandmother" }
}

pub fn megaphone(place: PlaceId, shelter: PlaceId? = none) -> Stop {
  :megaphone(Megaphone { place, shelter })
}

pub fn visit(household: HouseholdId, about: Topic = :warning, shelter: PlaceId? = none) -> Stop {
  :visit(Visit { household, about, shelter })
}

pub fn escort(household: HouseholdId, shelter: PlaceId? = none) -> Stop {
  :escort(Escort { household, shelter })
}

pub fn walk(place: PlaceId) -> Stop { :walk(AtPlace { place }) }

pub fn waits(turns: Size) -> List<Stop> { List.filled(turns, Stop.wait) }

// Plays some hours in the small union, with a volunteer for each round. They start in Shore.
pub fn played(households: [Household], rounds: [List<Stop>], hours: Int) -> Storm {
  var storm = Storm(small_union(), households), plans = copy rounds
  for _ in rounds { _ = storm.add_volunteer(0) }
  for _ in 0..hours { play_hour(edit storm, edit plans) }
  storm
}

// Wraps a storm in an exercise, in which every volunteer is called Bo.
pub fn exercise_of(take storm: Storm) -> Exercise {
  seats = storm.census.posts.map(_ => some(Seat { member: "bo", name: "Bo" }))
  Exercise { title: "Drill", trainer: "ann", code: "code", seed: 0, office: 0, storm, seats }
}
