// One team's exercise, and the playing of its hours. seats.stet has who's in the team.
part seats

import ./changes
import ./events { VolunteerId }
import ./invent { Scenario, Seed, VillageSize }
import ./rounds { Stop }
import ./schedule
import ./storm { Storm }
import ./storm_hour
import ./union { PlaceId }
import ./witness

pub type Title = Text where 1 <= it.char_count() <= 120

// In a workshop, the trainer plays every hour. A daily exercise's hours play by themselves, apart
// from the first and any that a wrong clock has put off. schedule.stet has the times.
pub type Pace = daily | workshop

pub data Exercise {
  title: Title,
  trainer: Text,
  code: Text,  // What the trainer gives volunteers, so that they can join.
  seed: Seed,
  office: PlaceId,  // Where volunteers start.
  storm: Storm,
  pace: Pace = :daily,
  next_hour_at: Moment? = none,  // When the next hour plays by itself, if it does.

  // Who sits in each of the storm's volunteers' seats now, and whose seat is whose for good. Only
  // the methods in seats.stet seat or unseat anyone.
  seats: List<Seat?> = [],
  enrolled_as: Map<Text, VolunteerId> = Map(),
}

pub fn Exercise.new(
  take title: Title,
  trainer: Str,
  code: Str,
  seed: Seed,
  village_size: VillageSize,
  pace: Pace = :daily,
) -> Exercise {
  Scenario { union, households, office } = invent.scenario(seed, village_size)
  Exercise { title, trainer, code, seed, office, storm: Storm(union, households), pace }
}

// Returns the hour that's being planned, or none after landfall.
pub fn Exercise.hour(self) -> Int? {
  if @storm.census.is_over() { none } else { @storm.census.hour() }
}

pub type Refusal = after_landfall | already_enrolled | team_full | wrong_hour | plays_by_itself

// A request names its hour, so that one that's late or repeated can't land on the next.
pub fn Exercise.check_hour(self, hour: Int) {
  current = @hour() else fail Refusal.after_landfall
  if hour != current { fail Refusal.wrong_hour }
}

pub fn Exercise.play_by_hand(edit self, hour: Int, now: Moment) {
  // Whatever the clock has done, a trainer who asks is never left with over 36 hours to wait.
  claim if (old self).hour() == hour and @next_hour_at is some(due) { due <= now + 36h }

  @check_hour(hour)
  if schedule.plays_by_itself(@next_hour_at, now) { fail Refusal.plays_by_itself }
  @play_hour(now)
}

// The stops that didn't fit in the hour stay on each round, for the next.
pub fn Exercise.play_hour(edit self, now: Moment) {
  claim @storm.follows(old @storm, 60)
  claim are_carried_over(old @seats, @seats)

  // A volunteer does only what the member in their seat has planned.
  claim every i in (old @storm.log).size..@storm.log.size {
    if @storm.log[i].what.volunteer() is some(by) {
      (old @seats).get(Int(by)) is some(seat) and match seat {
        some(taken) => witness.is_on(@storm.log[i], taken.round)
        none => witness.is_on(@storm.log[i], [])
      }
    }
  }

  claim (@next_hour_at is not none) == (@pace is :daily and not @storm.census.is_over())
  claim if @next_hour_at is some(next) and (old @next_hour_at else now) <= now {
    next >= (old @next_hour_at else now) + 24h and now + 12h <= next <= now + 36h
  }

  claim if @next_hour_at is some(next) and old @next_hour_at is none { next == now + 24h }
  claim if @next_hour_at is some(next) and old @next_hour_at is some(due) and due > now + 36h {
    next == now + 24h
  }

  var plans =
    @seats.map(seat => if seat is some(taken) { copy taken.round[..] } else { List<Stop>() })
  storm_hour.play_hour(edit @storm, edit plans)
  for at, round in plans {
    if edit @seats[at] is some(seat) { seat.round = round }
  }

  is_scheduled = @pace is :daily and @hour() is not none
  @next_hour_at = if is_scheduled { schedule.next_hour_due(@next_hour_at, now) } else { none }
}

spec fn are_carried_over(was: [Seat?], now: [Seat?]) -> Bool {
  was.size == now.size and every at, seat in now {
    match (was[at], seat) {
      (some(held), some(taken)) => taken.member == held.member
        and taken.name == held.name
        and rounds.is_rest_of(taken.round, held.round)
      (earlier, later) => earlier is none and later is none
    }
  }
}
