// How a saved exercise may change. `State.rules` puts every save through these. They call nothing
// that the routes use to change an exercise, so that a slip there isn't repeated here.
import ./events { VolunteerId }
import ./exercise { Exercise, Seat }
import ./storm_time { landfall }

pub fn is_unplayed(exercise: Exercise) -> Bool {
  exercise.storm.census.minute == 0
    and exercise.storm.log.is_empty()
    and exercise.seats.is_empty()
    and exercise.enrolled_as.is_empty()
    and exercise.next_hour_at is none
}

// A played hour's report is made from the union and the households, as well as from the log.
pub fn keeps_its_setting(was: Exercise, now: Exercise) -> Bool {
  (earlier, later) = (was.storm.census.parties[..], now.storm.census.parties[..])
  now.trainer == was.trainer
    and now.pace == was.pace
    and now.seed == was.seed
    and now.office == was.office
    and now.storm.census.union == was.storm.census.union
    and later.size == earlier.size
    and every at, party in later { party.household == earlier[at].household }
}

// Between hours, all that can happen in the storm is that a volunteer arrives at the office.
pub fn keeps_the_past(was: Exercise, now: Exercise) -> Bool {
  earlier = was.storm
  later = now.storm
  if not plays_an_hour(was, now) {
    posts = later.census.posts
    return later.log == earlier.log
      and later.census.parties == earlier.census.parties
      and posts.first_items(earlier.census.posts.size) == earlier.census.posts[..]
      and every at in earlier.census.posts.size..posts.size { posts[at] == :at(was.office) }
  }

  later.census.minute == earlier.census.minute + 60
    and later.log.first_items(earlier.log.size) == earlier.log[..]
    and every at in earlier.log.size..later.log.size {
      earlier.census.minute <= later.log[at].minute < later.census.minute
    }
}

pub fn keeps_its_pace(was: Exercise, now: Exercise, user_id: Str, time: Moment) -> Bool {
  if not plays_an_hour(was, now) { return now.next_hour_at == was.next_hour_at }

  // An hour that's set for more than 36 hours away is the trainer's, like one with no set time.
  set_time = if was.next_hour_at is some(due) and due <= time + 36h { some(due) } else { none }
  may_play = if set_time is some(due) { due <= time } else { user_id == was.trainer }
  if not may_play { return false }

  has_next_day = was.pace is :daily and now.storm.census.minute < landfall
  next = now.next_hour_at else return not has_next_day
  has_next_day
    and if set_time is some(due) {
      next >= due + 24h and time + 12h <= next <= time + 36h
    } else {
      next == time + 24h
    }
}

pub fn keeps_its_code(was: Exercise, now: Exercise, user_id: Str) -> Bool {
  now.code == was.code or user_id == was.trainer
}

// The next three rules are about seats, and each stops a different harm:
// - `keeps_others_seats`: someone takes, empties or plans in a seat that isn't theirs.
// - `keeps_one_seat_each`: a member gets a second seat, or the record of seats is rewritten.
// - `remembers_who_left`: a seat is emptied with no record of whose it was.

// Playing an hour only takes stops off the front of each round. Otherwise a seat is changed only by
// its holder, or emptied by the trainer, and an empty one is taken only by the member it's kept
// for.
pub fn keeps_others_seats(was: Exercise, now: Exercise, user_id: Str) -> Bool {
  if plays_an_hour(was, now) {
    return now.seats.size == was.seats.size
      and every at, seat in now.seats { is_carried_over(was.seats[at], seat) }
  }

  now.seats.size >= was.seats.size and every at, seat in now.seats {
    if was.seats.get(at) is some(some(held)) {
      is_theirs_to_change(held, seat, user_id, was.trainer)
    } else if seat is some(taken) {
      // Anyone else who took an empty seat would be named in the reports of its earlier hours.
      taken.member == user_id and now.enrolled_as.get(user_id) == VolunteerId(at)
    } else {
      at < was.seats.size
    }
  }
}

// The rule above trusts `enrolled_as`, so this one says how that may change. With a new seat, it
// gains just the caller, who has never had one. Without, it gains only members who hold a seat.
pub fn keeps_one_seat_each(was: Exercise, now: Exercise, user_id: Str) -> Bool {
  if now.seats.size == was.seats.size {
    only_records_holders(was, now)
  } else {
    only_records_newcomer(was, now, user_id)
  }
}

// The rule above lets an old save's holder be recorded, and this one insists on it as they leave.
pub fn remembers_who_left(was: Exercise, now: Exercise) -> Bool {
  every at, seat in was.seats {
    is_empty_now = at < now.seats.size and now.seats[at] is none
    if seat is some(held) and is_empty_now { now.enrolled_as.has(held.member) } else { true }
  }
}

// The rest are parts of the rules above.

fn plays_an_hour(was: Exercise, now: Exercise) -> Bool {
  now.storm.census.minute != was.storm.census.minute
}

fn is_carried_over(was: Seat?, now: Seat?) -> Bool {
  held = was else return now is none
  taken = now else return false
  done = held.round.size - taken.round.size
  is_same_person(held, taken) and done >= 0 and taken.round[..] == held.round[done..]
}

fn is_theirs_to_change(held: Seat, now: Seat?, user_id: Str, trainer: Str) -> Bool {
  taken = now else return user_id == held.member or user_id == trainer
  is_same_person(held, taken) and (taken.round == held.round or user_id == held.member)
}

fn is_same_person(one: Seat, other: Seat) -> Bool {
  one.member == other.member and one.name == other.name
}

// No record is lost or changed, and a new one names the seat that its member held. It's pub for the
// claims on leaving a team and deleting an account.
pub fn only_records_holders(was: Exercise, now: Exercise) -> Bool {
  was.enrolled_as.all((member, id) => now.enrolled_as.get(member) == id)
    and now.enrolled_as.all((member, id) => was.enrolled_as.has(member) or holds(was, member, id))
}

fn holds(exercise: Exercise, member: Str, id: VolunteerId) -> Bool {
  exercise.seats.get(Int(id)) is some(some(seat)) and seat.member == member
}

// In an old save a member may hold a seat with no record, so this looks in both places.
fn only_records_newcomer(was: Exercise, now: Exercise, user_id: Str) -> Bool {
  var expected = copy was.enrolled_as
  expected[user_id] = VolunteerId(was.seats.size)
  not was.enrolled_as.has(user_id)
    and was.seats.all(seat => seat?.member != user_id)
    and now.enrolled_as == expected
}
