// Works out how late a household that stayed could have set out, and still reached shelter, and
// where one that was caught on a path could have been sent instead.
import ./directions
import ./events { Event }
import ./household { Household }
import ./journeys
import ./mind { Directions }
import ./storm { Storm }
import ./storm_time { Minute, hour_of, in_whole_turns, landfall, turn_minutes }
import ./union { PathId, PlaceId, Union }

// When a household that stayed should have gone. A turn works if the household could have set out
// in it and been let into a shelter by landfall, with everyone else doing as they really did.
pub data LastChance {
  minute: Minute,  // The last turn that works, unless none does.

  // If it's true, leaving at `minute` wouldn't really have got the household in. That's then the
  // last turn that would work if every shelter had room, and nobody gave directions.
  no_turn_works: Bool,

  // The last turn that would work if nobody gave directions. It's there only if they cost the
  // household time, which means that it's later than `minute`, or that no turn works with them.
  without_directions: Minute?,
}

pub fn last_chance(household: Household, storm: Storm) -> LastChance {
  union = storm.census.union
  real = as_it_was(household, storm)
  latest = latest_start(household, union, real)

  // If nobody gave directions, a search without them would only repeat the one above.
  undirected = if real.given.is_empty() {
    latest
  } else {
    latest_start(household, union, with_no_directions(real.closings))
  }

  if latest is some(minute) {
    did_directions_cost = undirected is some(start) and start > minute
    without_directions = if did_directions_cost { undirected } else { none }
    return LastChance { minute, no_turn_works: false, without_directions }
  }

  minute = latest_start(household, union, with_room_and_no_directions())
    else panic("the floods leave every village time to go")
  LastChance { minute, no_turn_works: true, without_directions: undirected }
}

// The shelters that would have let the household in by landfall, had it been directed there in the
// turn before it left, and heard no other directions.
pub fn would_have_reached(household: Household, storm: Storm, left_at: Minute) -> List<PlaceId> {
  union = storm.census.union
  conditions = with_no_directions(closings_for(household, storm))
  union.shelters().filter(shelter => {
    told = Directions { shelter, minute: left_at - turn_minutes }
    shelter_reached(household, union, conditions, left_at, told) == shelter
  })
}

// What a household is supposed to meet if it sets out. The floods are always the real ones.
data Conditions {
  closings: Closings,
  told_at_home: List<Event>,        // Each time that it heard directions.
  given: Map<Minute, List<Event>>,  // For each turn, the stops that gave directions in it.
}

// For each shelter that ever lacked room for a household, the first turn that ended that way.
type Closings = Map<PlaceId, Minute>

fn as_it_was(household: Household, storm: Storm) -> Conditions {
  Conditions {
    closings: closings_for(household, storm),
    told_at_home: storm.log.filter(event => event.what is :directed(id, _) and id == household.id),
    given: storm.log.filter(event => event.shelter is not none).group_by(event => event.minute),
  }
}

fn with_no_directions(take closings: Closings) -> Conditions {
  Conditions { closings, told_at_home: [], given: Map() }
}

fn with_room_and_no_directions() -> Conditions { with_no_directions(Closings()) }

fn closings_for(household: Household, storm: Storm) -> Closings {
  var closings = Closings()
  for shelter in storm.census.union.shelters() {
    var room = storm.census.union.place(shelter).capacity - household.residents
    if room < 0 { closings[shelter] = 0 }
    for event in storm.log {
      if room >= 0 and event.what is :sheltered(id, place) and place == shelter {
        room -= storm.census.party(id).household.residents
        if room < 0 { closings[shelter] = event.minute }
      }
    }
  }

  closings
}

// The storm's first turn is left out, because a remedy has to come in the turn before.
fn latest_start(household: Household, union: Union, conditions: Conditions) -> Minute? {
  for turn in reverse 1..landfall / turn_minutes {
    start = turn * turn_minutes
    told = conditions.told_at_home.filter(event => event.minute < start)
    heard = mind.latest_directions(household.id, told)
    if shelter_reached(household, union, conditions, start, heard) is not none { return start }
  }

  none
}

// Follows the household from its door, with an escort if it needs one, to the shelter that lets it
// in. As in the storm, it learns only from directions, and from the floods and shelters that it
// meets.
fn shelter_reached(
  household: Household,
  union: Union,
  conditions: Conditions,
  start: Minute,
  heard_at_home: Directions?,
) -> PlaceId? {
  var here = household.village, minute = start, heard = heard_at_home
  var full = List<PlaceId>(), flooded = List<PathId>()
  loop {
    path = union.path(try journeys.chosen_path(union, here, full, flooded, heard))
    if path.is_flooded(hour_of(minute)) {
      flooded.push(path.id)
      continue
    }

    minute = try Minute.of(minute + in_whole_turns(path.minutes * household.slowness()))
    here = path.other_end(here)
    arrival_turn = minute - turn_minutes
    if union.place(here).is_shelter() {
      is_full = conditions.closings.get(here) is some(closing) and closing <= arrival_turn
      if not is_full { return here }
      full.push(here)
    } else if conditions.given.get(arrival_turn) is some(stops)
        and directions.called_in(here, stops) is some(shelter) {
      heard = Directions { shelter, minute: arrival_turn }
    }
  }
}
