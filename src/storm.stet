// The storm so far: where everyone is, and all that has happened.
import server/store
import ./census { Census }
import ./events { Event }
import ./household { Household }
import ./journeys
import ./union { Union }

pub type Storm { pub readonly census: Census, pub readonly log: List<Event> = [] }
  // A household leaves home only if what had reached it before that turn was enough.
  claim every method {
    journeys.only_persuaded_left(old @census.parties, @census.parties, old @log)
  }

  // Nobody hears of a departure that didn't happen.
  claim journeys.is_truthful(@log, @census.parties)

  // What has happened is never rewritten.
  claim every method { (old @log).is_prefix_of(@log) }

pub Storm is store.Row

pub fn Storm.new(take union: Union, households: [Household]) -> Storm {
  Storm { census: Census(union, households) }
}

pub fn Storm.play_turn(edit self) {
  require not @census.is_over()

  journeys.set_out(edit @census, edit @log)
  @census.walk()
  journeys.arrive(edit @census, edit @log)
  @census.end_turn()
}
