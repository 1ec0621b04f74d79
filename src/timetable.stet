// A forecast of when a volunteer will make each stop of their round. It takes the steps that
// rounds.stet will, for one volunteer alone, and with every household staying where it is.
import json { Json }
import ./census { Census, Post }
import ./events { VolunteerId }
import ./rounds { Stop }
import ./storm_time { Minute, hour_of, landfall, turn_minutes }
import ./union { PlaceId, Union }

// `minute` is within the hour, as in a report.
pub data Time { hour: Int, minute: Int }

pub type Timing = after_escort | too_late | not_needed | no_way | due(Time)
pub Timing is Json { tag = :member("is") }

// The team sees this, so the forecast is handed only what the board shows. Times that allowed for
// later floods would give them away.
pub fn timetable(census: Census, volunteer: VolunteerId, round: [Stop]) -> List<Timing> {
  forecast(
    census.union.as_seen_in(census.hour()),
    census.minute,
    census.post(volunteer),
    round.map(stop => errand_for(stop, census)),
  )
}

// A stop, where it's made if that matters, and whether it's for a household that has left.
data Errand { stop: Stop, place: PlaceId?, has_left: Bool }

fn errand_for(stop: Stop, census: Census) -> Errand {
  has_left = stop.household() is some(id) and census.party(id).whereabouts is not :home
  Errand { stop, place: stop.place(census), has_left }
}

// Where a volunteer will next be standing, and when. A long path may end after landfall.
data Walker { place: PlaceId, minute: Int }

fn forecast(union: Union, now: Minute, post: Post, errands: [Errand]) -> List<Timing> {
  var walker = match post {
    :at(place) => Walker { place, minute: now }
    :on_path(leg) => Walker { place: leg.to, minute: now + in_whole_turns(leg.minutes_left) }
    :escorting(_) => return List.filled(errands.size, Timing.after_escort)
  }

  var timings = List<Timing>(), all_the_rest: Timing? = none
  for errand in errands {
    timing = all_the_rest else walker.run(errand, union)
    if timing is :too_late { all_the_rest = :too_late }
    if timing is :due(_) and errand.stop is :escort(_) { all_the_rest = :after_escort }
    timings.push(timing)
  }

  timings
}

// The way is chosen afresh at each place, so a volunteer may be cut off partway to a stop.
fn Walker.run(edit self, errand: Errand, union: Union) -> Timing {
  if errand.has_left and @minute < landfall { return :not_needed }

  goal = errand.place else @place
  while @place != goal {
    if @minute >= landfall { return :too_late }
    id = union.next_path(@place, [goal], union.flooded(hour_of(@minute))) else return :no_way
    @place = union.path(id).other_end(@place)
    @minute += in_whole_turns(union.path(id).minutes)
  }

  start = @minute
  if errand.stop is not :walk(_) { @minute += turn_minutes }
  if @minute > landfall {
    :too_late
  } else {
    :due(Time { hour: hour_of(start), minute: start % 60 })
  }
}

fn in_whole_turns(minutes: Size) -> Int { minutes.round_up(turn_minutes) }
