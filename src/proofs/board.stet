// The steps of secrecy.stet's proof that need the board's private functions.
part of board

pub proof fn boards_agree(id: Str, one: Exercise, other: Exercise) {
  require secrecy.differ_only_in_secrets(one, other)
  require board(id, one) returns _, board(id, other) returns _

  claim board(id, one) == board(id, other)

  (first, second) = (board(id, one), board(id, other))
  prove first.residents == second.residents
  prove every at, place in first.places { place == second.places[at] } by {
    occupancies_agree(one, other, one.storm.census.union.places[at].id)
  }

  prove first.places == second.places
  prove every at, path in first.paths { path == second.paths[at] }
  prove first.paths == second.paths
  prove every at, household in first.households { household == second.households[at] } by {
    households_agree(
      one.storm.census.parties[at],
      other.storm.census.parties[at],
      one.storm,
      other.storm,
    )
  }

  prove first.households == second.households
  prove every at, volunteer in first.volunteers { volunteer == second.volunteers[at] } by {
    volunteers_agree(VolunteerId(at), one, other)
  }

  prove first.volunteers == second.volunteers
}

proof fn occupancies_agree(one: Exercise, other: Exercise, place: PlaceId) {
  require secrecy.differ_only_in_secrets(one, other)

  claim one.storm.census.occupancy(place) == other.storm.census.occupancy(place)
}

proof fn households_agree(party: Party, twin: Party, one: Storm, other: Storm) {
  require one.log == other.log, secrecy.parties_look_alike(party, twin, one.log)
  require household_view(party, one) returns _, household_view(twin, other) returns _

  claim household_view(party, one) == household_view(twin, other)
}

proof fn volunteers_agree(id: VolunteerId, one: Exercise, other: Exercise) {
  require secrecy.differ_only_in_secrets(one, other), 0 <= Int(id) < one.seats.size
  require volunteer_view(id, one) returns _, volunteer_view(id, other) returns _

  claim volunteer_view(id, one) == volunteer_view(id, other)

  if not one.storm.census.is_over() {
    timetable.timetables_agree(one, other, id, one.seats[Int(id)]?.round else [])
  }
}
