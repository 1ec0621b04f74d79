type Jump = Int where -300 <= it <= 300  // In hours.

test "however the clock jumps, the trainer can play a daily hour just if it's over 36 hours off" (
  steps: List<(Jump, Bool)>,
) {
  var exercise = Exercise("Drill", "ann", "code", 1, 3), now = Moment.epoch()
  exercise.play_by_hand(1, now)
  for (jump, does_trainer_ask) in steps {
    now += 1h * jump
    (some(hour), some(due)) = (exercise.hour(), exercise.next_hour_at) else break
    if due <= now {
      exercise.play_hour(now)
    } else if due - now <= 36h {
      expect exercise.play_by_hand(hour, now) fails :plays_by_itself
      expect exercise.hour() == hour and exercise.next_hour_at == due
    } else if does_trainer_ask {
      exercise.play_by_hand(hour, now)
      expect (exercise.hour(), exercise.next_hour_at)
        == if hour < 8 { (some(hour + 1), some(now + 24h)) } else { (none, none) }
    }
  }
}
