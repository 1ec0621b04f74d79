// Works out how late a household that stayed could have set out, and still reached shelter, and
// where one that was caught on a path could have been sent instead.
import ./directions
import ./events { Event }
import ./household { Household }
import ./journeys
import ./mind { Directions }
import ./storm { Storm }
import ./storm_time { Minute, hour_of, landfall, turn_minutes }
import ./union { PathId, PlaceId, Union }

// For each shelter that ever lacked room for a household, the first turn that ended that way.
type Closings = Map<PlaceId, Minute>

// For each turn, the stops that gave directions in it.
type Given = Map<Minute, List<Event>>

// `minute` is the last turn in which a household could have set out and been let into a shelter by
// landfall, with everyone else doing as they really did. If no turn works, every shelter is taken
// to have room, and the household to hear no directions.
pub data LastChance {
  minute: Minute,
  no_turn_works: Bool,
  without_directions: Minute?,  // It's there only if they cost the household time.
}

pub fn last_chance(household: Household, storm: Storm) -> LastChance {
  union = storm.census.union
  closings = closings_for(household, storm)
  real = latest_start(household, union, closings, storm.log)
  minute = real
    else latest_start(household, union, Closings(), [])
    else panic("the floods leave every village time to go")
  has_directions = storm.log.any(event => event.shelter is not none)
  undirected = if has_directions { latest_start(household, union, closings, []) } else { real }
  did_directions_cost = real is none or (undirected is some(start) and start > minute)
  LastChance {
    minute,
    no_turn_works: real is none,
    without_directions: if did_directions_cost { undirected } else { none },
  }
}

// The shelters that would have let the household in by landfall, had it been directed there in the
// turn before it left, and heard no other directions.
pub fn would_have_reached(household: Household, storm: Storm, left_at: Minute) -> List<PlaceId> {
  union = storm.census.union
  closings = closings_for(household, storm)
  union.shelters().filter(shelter => {
    told = Directions { shelter, minute: left_at - turn_minutes }
    shelter_reached(household, union, closings, Given(), left_at, told) == shelter
  })
}

fn closings_for(household: Household, storm: Storm) -> Closings {
  var closings = Closings()
  for shelter in storm.census.union.shelters() {
    var room = storm.census.union.place(shelter).capacity - household.residents
    if room < 0 { closings[shelter] = 0 }
    for event in storm.log {
      if room >= 0 and event.what is :sheltered(id, place) and place == shelter {
        room -= storm.census.party(id).household.residents
        if room < 0 { closings[shelter] = event.minute }
      }
    }
  }

  closings
}

// The storm's first turn is left out, because a remedy has to come in the turn before. Any
// directions come from `log`.
fn latest_start(household: Household, union: Union, closings: Closings, log: [Event]) -> Minute? {
  told = log.filter(event => event.what is :directed(id, _) and id == household.id)
  given = log.filter(event => event.shelter is not none).group_by(event => event.minute)
  for turn in reverse 1..landfall / turn_minutes {
    start = turn * turn_minutes
    heard = mind.latest_directions(household.id, told.filter(event => event.minute < start))
    if shelter_reached(household, union, closings, given, start, heard) is not none { return start }
  }

  none
}

// Follows the household from its door, with an escort if it needs one, to the shelter that lets it
// in. As in the storm, it learns only from directions, and from the floods and shelters that it
// meets.
fn shelter_reached(
  household: Household,
  union: Union,
  closings: Closings,
  given: Given,
  start: Minute,
  heard_at_home: Directions?,
) -> PlaceId? {
  var here = household.village, minute = start, heard = heard_at_home
  var full = List<PlaceId>(), flooded = List<PathId>()
  loop {
    path = union.path(try journeys.chosen_path(union, here, full, flooded, heard))
    if path.is_flooded(hour_of(minute)) {
      flooded.push(path.id)
      continue
    }

    minute = try Minute.of(minute + (path.minutes * household.slowness()).round_up(turn_minutes))
    here = path.other_end(here)
    arrival_turn = minute - turn_minutes
    if union.place(here).is_shelter() {
      is_full = closings.get(here) is some(closing) and closing <= arrival_turn
      if not is_full { return here }
      full.push(here)
    } else if given.get(arrival_turn) is some(stops)
        and directions.called_in(here, stops) is some(shelter) {
      heard = Directions { shelter, minute: arrival_turn }
    }
  }
}
