// An hour of the storm. It's outside storm.stet so that it can change a Storm only by its methods,
// which is all that the claims on that type cover.
import ./rounds { Stop }
import ./storm { Storm }
import ./storm_time { turn_minutes }
import ./witness

pub fn play_hour(edit storm: Storm, edit plans: [List<Stop>]) {
  claim rounds.are_rests_of(plans, old plans)
  claim storm.follows(old storm, 60)
  claim every i in (old storm.log).size..storm.log.size {
    witness.was_planned(storm.log[i], old plans)
  }

  for turn in 0..60 / turn_minutes {
    invariant storm.follows(old storm, turn * turn_minutes)

    storm.play_turn(edit plans)
  }
}
