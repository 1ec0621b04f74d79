// When a daily exercise plays its next storm hour.

// It's a day after the last was due. If that one was played very late, as after an outage, whole
// days are skipped, so that the team never loses its chance to plan.
pub fn next_hour_due(last_due: Moment, now: Moment) -> Moment {
  claim result >= last_due + 24h and result >= now + 12h
  claim if now <= last_due + 12h { result == last_due + 24h } else { result <= now + 36h }

  var due = last_due + 24h
  while due < now + 12h { due += 24h }

  due
}

test "an hour keeps its time of day, however late the last one was" {
  start = Moment.epoch()
  (late, next) = each((0s, 24h), (12h, 24h), (13h, 48h), (72h, 96h), (95h, 120h))
  expect next_hour_due(start, start + late) == start + next
}
