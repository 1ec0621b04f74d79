// The storm's own clock. It runs in turns of ten minutes, from the first signal to landfall.

pub const turn_minutes = 10
pub const last_hour = 8
pub const landfall = last_hour * 60

// Minutes since the first signal.
pub type Minute = Int where 0 <= it <= landfall

// The first hour is hour 1.
pub type Hour = Int where 1 <= it <= last_hour

pub fn hour_of(minute: Minute) -> Int { minute / 60 + 1 }

// A time as people are shown it, with `minute` within the hour. Landfall is hour 9, minute 0.
pub data Time { hour: Int, minute: Int }

pub fn time_of(minute: Minute) -> Time { Time { hour: hour_of(minute), minute: minute % 60 } }

// A walk takes all of the turn in which it ends.
pub fn in_whole_turns(minutes: Size) -> Int { minutes.round_up(turn_minutes) }

// How many signal flags are flying. A warning is only as strong as the signal that it passes on.
pub table flags_in(hour: Int) -> Int {
  1..=2 => 1
  3..=5 => 2
  else  => 3
}

expect hour_of(0) == 1 and hour_of(50) == 1 and hour_of(60) == 2
