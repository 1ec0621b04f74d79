// The steps of secrecy.stet's proof that need the timetable's private functions.
part of timetable

pub proof fn timetables_agree(one: Exercise, other: Exercise, id: VolunteerId, round: [Stop]) {
  require secrecy.differ_only_in_secrets(one, other)
  require timetable(one.storm.census, id, round) returns _
  require timetable(other.storm.census, id, round) returns _

  claim timetable(one.storm.census, id, round) == timetable(other.storm.census, id, round)

  (first, second) = (one.storm.census, other.storm.census)
  (map, twin) = (first.union.as_seen_in(first.hour()), second.union.as_seen_in(second.hour()))
  prove every at, path in map.paths { path == twin.paths[at] }
  prove every stop in round { errand_for(stop, first) == errand_for(stop, second) }
}
