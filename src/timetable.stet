// A forecast of when a volunteer will make each stop of their round. It takes the steps that
// rounds.stet will, for one volunteer alone, and with every household staying where it is.
part proofs/timetable

import json { Json }
import ./census { Census, Post }
import ./events { VolunteerId }
import ./exercise { Exercise }
import ./rounds { Stop }
import ./secrecy
import ./storm_time { Minute, Time, hour_of, in_whole_turns, landfall, time_of, turn_minutes }
import ./union { PlaceId, Union }

pub type Timing = after_escort | too_late | not_needed | no_way | due(Time)
pub Timing is Json { tag = :member("is") }

// The team sees this, so the forecast is handed only what the board shows. Times that allowed for
// later floods would give them away.
pub fn timetable(census: Census, volunteer: VolunteerId, round: [Stop]) -> List<Timing> {
  claim result.size == round.size

  // Nobody is told that a household at home has left, or given a time for one that has.
  claim every at, timing in result {
    suits_household(
      timing,
      round[at].household() is some(id) and census.party(id).whereabouts is not :home,
    )
  }

  // A stop that's due isn't in the past, and is over by landfall and before the next is due.
  claim every at, timing in result {
    if timing is :due(time) {
      census.minute <= start_of(time) and end_of(time, round[at]) <= landfall
    }
  }

  claim every at, timing in result {
    every later in at + 1..result.size {
      if timing is :due(time) and result[later] is :due(next) {
        end_of(time, round[at]) <= start_of(next)
      }
    }
  }

  // Only an escort, under way or due, makes a stop `after_escort`.
  claim if result.first() is some(first) {
    (first is :after_escort) == (census.post(volunteer) is :escorting(_))
  }

  claim every at in 1..result.size { may_follow(result[at - 1], round[at - 1], result[at]) }

  forecast(
    census.union.as_seen_in(census.hour()),
    census.minute,
    census.post(volunteer),
    round.map(stop => errand_for(stop, census)),
  )
}

// A stop, where it's made if that matters, and whether it's for a household that has left.
data Errand { stop: Stop, place: PlaceId?, has_left: Bool }

fn errand_for(stop: Stop, census: Census) -> Errand {
  has_left = stop.household() is some(id) and census.party(id).whereabouts is not :home
  Errand { stop, place: stop.place(census), has_left }
}

// Where a volunteer will next be standing, and when. A long path may end after landfall.
data Walker { place: PlaceId, minute: Int }

fn forecast(union: Union, now: Minute, post: Post, errands: [Errand]) -> List<Timing> {
  var walker = match post {
    :at(place) => Walker { place, minute: now }
    :on_path(leg) => Walker { place: leg.to, minute: now + in_whole_turns(leg.minutes_left) }
    :escorting(_) => return List.filled(errands.size, Timing.after_escort)
  }

  var timings = List<Timing>(), all_the_rest: Timing? = none
  for done, errand in errands {
    invariant timings.size == done and now <= walker.minute
    invariant every at, timing in timings {
      if timing is :due(time) {
        now <= start_of(time) and end_of(time, errands[at].stop) <= min(walker.minute, landfall)
      }
    }

    invariant all_the_rest is none | some(:too_late) | some(:after_escort)
    invariant (all_the_rest == :too_late) == (done > 0 and timings[done - 1] is :too_late)
    invariant (all_the_rest == :after_escort)
      == (done > 0 and ends_in_escort(timings[done - 1], errands[done - 1].stop))

    timing = all_the_rest else walker.run(errand, union)
    if timing is :too_late { all_the_rest = :too_late }
    if timing is :due(_) and errand.stop is :escort(_) { all_the_rest = :after_escort }
    timings.push(timing)
  }

  timings
}

// The way is chosen afresh at each place, so a volunteer may be cut off partway to a stop.
fn Walker.run(edit self, errand: Errand, union: Union) -> Timing {
  claim suits_household(result, errand.has_left)
    and result is not :after_escort
    and old @minute <= @minute
  claim if result is :due(time) {
    old @minute <= start_of(time) and end_of(time, errand.stop) == @minute and @minute <= landfall
  }

  if errand.has_left {
    return if @minute < landfall { :not_needed } else { :too_late }
  }

  goal = errand.place else @place
  while @place != goal {
    if @minute >= landfall { return :too_late }
    id = union.next_path(@place, [goal], union.flooded(hour_of(@minute))) else return :no_way
    @place = union.path(id).other_end(@place)
    @minute += in_whole_turns(union.path(id).minutes)
  }

  start = @minute
  if errand.stop is not :walk(_) { @minute += turn_minutes }
  if @minute > landfall { :too_late } else { :due(time_of(start)) }
}

spec fn suits_household(timing: Timing, has_left: Bool) -> Bool {
  if has_left { timing is not (:due(_) | :no_way) } else { timing is not :not_needed }
}

// An escort that's due, or a stop that's too late, settles all of those after it.
spec fn may_follow(timing: Timing, stop: Stop, next: Timing) -> Bool {
  (next is :after_escort) == ends_in_escort(timing, stop)
    and if timing is :too_late { next is :too_late }
}

spec fn ends_in_escort(timing: Timing, stop: Stop) -> Bool {
  timing is :after_escort or (timing is :due(_) and stop is :escort(_))
}

spec fn start_of(time: Time) -> Int { (time.hour - 1) * 60 + time.minute }

spec fn end_of(time: Time, stop: Stop) -> Int {
  start_of(time) + if stop is :walk(_) { 0 } else { 10 }
}
