// Works out how late a household that stayed could have set out, and still reached shelter.
import ./household { Household }
import ./journeys
import ./storm { Storm }
import ./storm_time { Minute, hour_of, landfall, turn_minutes }
import ./union { PathId, PlaceId, Union }

// For each shelter that ever lacked room for a household, the first turn that ended that way.
type Closings = Map<PlaceId, Minute>

// The last turn in which the household could have set out and been let into a shelter by landfall,
// with everyone else doing as they really did. If there's none, every shelter is taken to have
// room.
pub fn last_chance(household: Household, storm: Storm) -> Minute {
  union = storm.census.union
  if latest_start(household, union, closings_for(household, storm)) is some(start) { return start }
  latest_start(household, union, Closings()) else panic("the floods leave every village time to go")
}

fn closings_for(household: Household, storm: Storm) -> Closings {
  var closings = Closings()
  for shelter in storm.census.union.shelters() {
    var room = storm.census.union.place(shelter).capacity - household.residents
    if room < 0 { closings[shelter] = 0 }
    for event in storm.log {
      if room >= 0 and event.what is :sheltered(id, place) and place == shelter {
        room -= storm.census.party(id).household.residents
        if room < 0 { closings[shelter] = event.minute }
      }
    }
  }

  closings
}

// The storm's first turn is left out, because a remedy has to come in the turn before.
fn latest_start(household: Household, union: Union, closings: Closings) -> Minute? {
  for turn in reverse 1..landfall / turn_minutes {
    if gets_in(household, union, closings, turn * turn_minutes) { return turn * turn_minutes }
  }

  none
}

// Follows the household from its door, with an escort if it needs one. As in the storm, it learns
// of floods and full shelters only by meeting them.
fn gets_in(household: Household, union: Union, closings: Closings, start: Minute) -> Bool {
  var here = household.village, minute = start
  var full = List<PlaceId>(), flooded = List<PathId>()
  loop {
    path = union.path(journeys.chosen_path(union, here, full, flooded, none) else return false)
    if path.is_flooded(hour_of(minute)) {
      flooded.push(path.id)
      continue
    }

    minute = Minute.of(minute + (path.minutes * household.slowness()).round_up(turn_minutes))
      else return false
    here = path.other_end(here)
    if union.place(here).is_shelter() {
      arrival_turn = minute - turn_minutes
      is_full = closings.get(here) is some(closing) and closing <= arrival_turn
      if not is_full { return true }
      full.push(here)
    }
  }
}
