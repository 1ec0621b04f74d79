// Workshops with three households a village, as a trainer would create them, for the other tests.
import ./events { VolunteerId }
import ./exercise { Exercise }
import ./rounds { Stop }
import ./storm { Storm }

// It's at hour 1, and every volunteer is called Bo. With a `last_flood`, no path floods after that
// hour.
pub fn new_workshop(seed: u32, volunteers: Int = 1, last_flood: Int? = none) -> Exercise {
  var exercise = Exercise("Drill", "ann", "code", seed, 3, :workshop)
  if last_flood is some(hour) { exercise.storm = with_no_floods_after(hour, exercise.storm) }
  for at in 0..volunteers { _ = exercise.enroll("bo{at}", "Bo") }
  exercise
}

fn with_no_floods_after(hour: Int, unplayed: Storm) -> Storm {
  var union = copy unplayed.census.union
  for edit path in union.paths {
    if (path.floods_in else 0) > hour { path.floods_in = none }
  }

  Storm(union, unplayed.census.parties.map(party => party.household))
}

// A workshop with one volunteer, played to landfall. `rounds` has the hours in which they plan a
// round.
pub fn workshop(seed: u32, rounds: [(Int, List<Stop>)]) -> Exercise {
  team_workshop(seed, [copy rounds])
}

// The same, with each volunteer's rounds, in the order in which they join.
pub fn team_workshop(seed: u32, team: [List<(Int, List<Stop>)>]) -> Exercise {
  var exercise = new_workshop(seed, team.size)
  for hour in 1..=8 {
    for at, rounds in team {
      for (planned_in, round) in rounds {
        if planned_in == hour { exercise.plan(VolunteerId(at), round) }
      }
    }

    exercise.play_by_hand(hour, Moment.epoch())
  }

  exercise
}
