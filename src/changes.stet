// How a saved exercise may change. `State.rules` puts every save through these. They call nothing
// that the routes use to change an exercise, so that a slip there isn't repeated here.
import ./exercise { Exercise, Seat }
import ./storm_time { landfall }

pub fn is_unplayed(exercise: Exercise) -> Bool {
  exercise.storm.census.minute == 0
    and exercise.storm.log.is_empty()
    and exercise.seats.is_empty()
    and exercise.next_hour_at is none
}

// A played hour's report is made from the union and the households, as well as from the log.
pub fn keeps_its_setting(was: Exercise, now: Exercise) -> Bool {
  (earlier, later) = (was.storm.census.parties[..], now.storm.census.parties[..])
  now.trainer == was.trainer
    and now.pace == was.pace
    and now.seed == was.seed
    and now.office == was.office
    and now.storm.census.union == was.storm.census.union
    and later.size == earlier.size
    and every at, party in later { party.household == earlier[at].household }
}

fn plays_an_hour(was: Exercise, now: Exercise) -> Bool {
  now.storm.census.minute != was.storm.census.minute
}

// Between hours, all that can happen in the storm is that a volunteer arrives at the office.
pub fn keeps_the_past(was: Exercise, now: Exercise) -> Bool {
  earlier = was.storm
  later = now.storm
  if not plays_an_hour(was, now) {
    posts = later.census.posts
    return later.log == earlier.log
      and later.census.parties == earlier.census.parties
      and posts.first_items(earlier.census.posts.size) == earlier.census.posts[..]
      and every at in earlier.census.posts.size..posts.size { posts[at] == :at(was.office) }
  }

  later.census.minute == earlier.census.minute + 60
    and later.log.first_items(earlier.log.size) == earlier.log[..]
    and every at in earlier.log.size..later.log.size {
      earlier.census.minute <= later.log[at].minute < later.census.minute
    }
}

pub fn keeps_its_pace(was: Exercise, now: Exercise, user_id: Str, time: Moment) -> Bool {
  if not plays_an_hour(was, now) { return now.next_hour_at == was.next_hour_at }
  may_play = if was.next_hour_at is some(due) { due <= time } else { user_id == was.trainer }
  if not may_play { return false }

  has_next_day = was.pace is :daily and now.storm.census.minute < landfall
  next = now.next_hour_at else return not has_next_day
  has_next_day and next >= (was.next_hour_at else time) + 24h and time + 12h <= next <= time + 36h
}

pub fn keeps_its_code(was: Exercise, now: Exercise, user_id: Str) -> Bool {
  now.code == was.code or user_id == was.trainer
}

// Playing an hour only takes stops off the front of each round. Otherwise a seat is changed only by
// its holder, or emptied by the trainer.
pub fn keeps_others_seats(was: Exercise, now: Exercise, user_id: Str) -> Bool {
  if plays_an_hour(was, now) {
    return now.seats.size == was.seats.size
      and every at, seat in now.seats { is_carried_over(was.seats[at], seat) }
  }

  now.seats.size >= was.seats.size and every at, seat in now.seats {
    if at < was.seats.size {
      is_theirs_to_change(was.seats[at], seat, user_id, was.trainer)
    } else {
      seat is some(taken) and taken.member == user_id
    }
  }
}

fn is_theirs_to_change(was: Seat?, now: Seat?, user_id: Str, trainer: Str) -> Bool {
  // Whoever took an empty seat would be named in the reports of its earlier hours.
  held = was else return now is none
  taken = now else return user_id == held.member or user_id == trainer
  is_same_person(held, taken) and (taken.round == held.round or user_id == held.member)
}

fn is_carried_over(was: Seat?, now: Seat?) -> Bool {
  held = was else return now is none
  taken = now else return false
  done = held.round.size - taken.round.size
  is_same_person(held, taken) and done >= 0 and taken.round[..] == held.round[done..]
}

fn is_same_person(one: Seat, other: Seat) -> Bool {
  one.member == other.member and one.name == other.name
}
