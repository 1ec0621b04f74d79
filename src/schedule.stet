// When a daily exercise's hours are played, and by whom. The claims here and in exercise.stet spell
// out their own times, so that a slip in a constant can't change them too.

const day = 24h

// However late an hour is played, the team has this long to plan the next.
const least_notice = 12h

// `next_hour_due` never sets an hour further off than this, so only a wrong clock does.
const longest_wait = least_notice + day

// An hour that doesn't play by itself is the trainer's to play. That's one with no set time, as in
// a workshop or at the start of a daily exercise, or one that a wrong clock has put off.
pub fn plays_by_itself(due: Moment?, now: Moment) -> Bool {
  due is some(time) and time <= now + longest_wait
}

// Returns when the next hour is due, after one that was set for `last_due` is played `now`. The
// days are counted afresh from an hour that the trainer plays.
pub fn next_hour_due(last_due: Moment?, now: Moment) -> Moment {
  match last_due {
    some(due) if plays_by_itself(due, now) => at_same_time_of_day(due, now)
    else => now + day
  }
}

// It's a day after the last was due. If that one was played very late, as after an outage, whole
// days are skipped, so that the team never loses its chance to plan.
fn at_same_time_of_day(last_due: Moment, now: Moment) -> Moment {
  claim result >= last_due + 24h and result >= now + 12h
  claim if now <= last_due + 12h { result == last_due + 24h } else { result <= now + 36h }

  var due = last_due + day
  while due < now + least_notice { due += day }

  due
}

test "an hour keeps its time of day, however late the last one was" {
  start = Moment.epoch()
  (late, next) = each((0s, 24h), (12h, 24h), (13h, 48h), (72h, 96h), (95h, 120h))
  expect next_hour_due(start, start + late) == start + next
}

test "after an hour that the trainer plays, the next is a day later" {
  now = Moment.epoch()
  last_due: Moment? = each(none, some(now + 36h + 1ms), some(now + 240h))
  expect not plays_by_itself(last_due, now)
  expect next_hour_due(last_due, now) == now + 24h
}
