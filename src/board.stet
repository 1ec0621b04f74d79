// What a team can see of the storm. It leaves out the seed, the hours at which paths will flood,
// and the mind of any household that no volunteer has called on.
part proofs/board

import json { Json }
import ./census { Headcount, Leg, Party }
import ./events { VolunteerId, last_hour_with_phones }
import ./exercise { Exercise, Pace }
import ./household { HouseholdId, Livestock }
import ./journeys
import ./mind { Weighing, mind_of }
import ./rounds { AtHouse, AtPlace, Stop }
import ./secrecy
import ./storm { Storm }
import ./storm_time { flags_in }
import ./timetable { Timing }
import ./union { Footpath, Ground, PathId, PlaceId }

pub data Board is Json {
  id: Text,
  title: Text,
  union: Text,
  hour: Int?,  // The hour that's being planned. There's none after landfall.
  pace: Pace,
  next_hour_at: Moment?,
  flags: Int,
  do_phones_work: Bool,
  residents: Headcount,
  places: List<PlaceView>,
  paths: List<PathView>,
  households: List<HouseholdView>,
  volunteers: List<VolunteerView>,
}

pub data PlaceView is Json { id: PlaceId, name: Text, capacity: Int?, sheltered: Int? }

// A path where the water is rising can be taken in this hour, but not in the next.
pub type Water = dry | rising | flooded

pub data PathView {
  id: PathId,
  name: Text,
  ends: (PlaceId, PlaceId),
  minutes: Int,
  ground: Ground,
  water: Water,
}

pub data HouseholdView {
  id: HouseholdId,
  name: Text,
  village: PlaceId,
  residents: Int,
  escort_for: Text?,
  is_outlying: Bool,
  livestock: Livestock,
  position: Position,
  directed_to: PlaceId?,
  learned: Learned?,
}

// What the team knows of a household that it has called on, for as long as that's at home.
pub data Learned {
  trusts: List<HouseholdId>,
  relatives: HouseholdId?,
  weighing: Weighing,
  shortfall: Int,
}

pub type Position = at_home | on_path(Leg) | stranded(Leg) | in_shelter(AtPlace)
pub Position is Json { tag = :member("is") }

// A volunteer who has left the team has no name. After landfall, nobody has a timetable.
pub data VolunteerView {
  id: VolunteerId,
  name: Text?,
  position: PostView,
  round: List<Stop>,
  timetable: List<Timing>?,
}

pub type PostView = at(AtPlace) | on_path(Leg) | escorting(AtHouse)
pub PostView is Json { tag = :member("is") }

pub fn board(id: Str, exercise: Exercise) -> Board {
  storm = exercise.storm
  census = storm.census
  Board {
    id,
    title: exercise.title,
    union: census.union.name,
    hour: exercise.hour(),
    pace: exercise.pace,
    next_hour_at: exercise.next_hour_at,
    flags: flags_in(census.hour()),
    do_phones_work: census.hour() <= last_hour_with_phones,
    residents: census.headcount(),
    places: places(storm),
    paths: census.union.paths.map(path => path_view(path, census.hour())),
    households: census.parties.map(party => household_view(party, storm)),
    volunteers: List.filled_by(
      exercise.seats.size,
      at => volunteer_view(VolunteerId(at), exercise),
    ),
  }
}

pub fn places(storm: Storm) -> List<PlaceView> {
  storm.census.union.places.map(place => PlaceView {
    id: place.id,
    name: place.name,
    capacity: if place.is_shelter() { Int(place.capacity) } else { none },
    sheltered: if place.is_shelter() { storm.census.occupancy(place.id) } else { none },
  })
}

fn path_view(path: Footpath, hour: Int) -> PathView {
  water: Water = if path.is_flooded(hour) {
    :flooded
  } else if path.is_flooded(hour + 1) {
    :rising
  } else {
    :dry
  }

  PathView {
    id: path.id,
    name: path.name,
    ends: path.ends,
    minutes: path.minutes,
    ground: path.ground,
    water,
  }
}

fn household_view(party: Party, storm: Storm) -> HouseholdView {
  household = party.household
  HouseholdView {
    id: household.id,
    name: household.name,
    village: household.village,
    residents: household.residents,
    escort_for: household.escort_for,
    is_outlying: household.is_outlying,
    livestock: household.livestock,
    position: position_of(party, storm),
    directed_to: mind.latest_directions(household.id, storm.log)?.shelter,
    learned: learned_of(party, storm),
  }
}

fn learned_of(party: Party, storm: Storm) -> Learned? {
  household = party.household
  was_called_on = storm.log.any(event => event.what.called_on() == household.id)
  if not was_called_on or party.whereabouts is not :home { return none }
  weighing = mind_of(household, storm.log).weigh(household)
  Learned {
    trusts: household.trusts,
    relatives: household.relatives,
    weighing,
    shortfall: weighing.shortfall(),
  }
}

pub fn position_of(party: Party, storm: Storm) -> Position {
  match party.whereabouts {
    :home => :at_home
    :on_path(leg) if journeys.is_stranded(storm.log, party.household.id) => :stranded(leg)
    :on_path(leg) => :on_path(leg)
    :in_shelter(place) => :in_shelter(AtPlace { place })
  }
}

fn volunteer_view(id: VolunteerId, exercise: Exercise) -> VolunteerView {
  census = exercise.storm.census
  position: PostView = match census.post(id) {
    :at(place) => :at(AtPlace { place })
    :on_path(leg) => :on_path(leg)
    :escorting(household) => :escorting(AtHouse { household })
  }

  seat = exercise.seats[Int(id)]
  round = seat?.round else []
  VolunteerView {
    id,
    name: seat?.name,
    position,
    round,
    timetable: if census.is_over() { none } else { timetable.timetable(census, id, round) },
  }
}
