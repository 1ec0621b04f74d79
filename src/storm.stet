// The storm so far: where everyone is, and all that has happened.
import server/store
import ./census { Census }
import ./directions
import ./events { Event, VolunteerId }
import ./household { Household }
import ./journeys
import ./rounds { Stop }
import ./storm_time { turn_minutes }
import ./union { PlaceId, Union }
import ./witness

pub type Storm { pub readonly census: Census, pub readonly log: List<Event> = [] }
  // A household leaves home only if what had reached it before that turn was enough.
  claim every method {
    journeys.only_persuaded_left(old @census.parties, @census.parties, old @log)
  }

  // Nobody hears of a departure that didn't happen.
  claim journeys.is_truthful(@log, @census.parties)

  // Nor of a warning or a visit, unless its volunteer was there as the turn began. An event has its
  // own turn's time, which sets a warning's strength.
  claim every method {
    every i in (old @log).size..@log.size {
      @log[i].minute == old @census.minute
        and witness.is_possible(@log[i].what, old @census.posts, @census.parties)
    }
  }

  // Nor of directions, unless they were given in that turn, at its door or within its earshot.
  claim every method {
    every i in (old @log).size..@log.size { witness.could_be_heard(@log[i], @log, @census.parties) }
  }

  // What has happened is never rewritten.
  claim every method { (old @log).is_prefix_of(@log) }

pub Storm is store.Row

pub fn Storm.new(take union: Union, households: [Household]) -> Storm {
  Storm { census: Census(union, households) }
}

pub fn Storm.add_volunteer(edit self, place: PlaceId) -> VolunteerId {
  @census.add_volunteer(place)
}

// `plans` has a round for each volunteer. The stops that are done with are taken off it.
pub fn Storm.play_turn(edit self, edit plans: [List<Stop>]) {
  require not @census.is_over(), plans.size == @census.posts.size

  claim every i in (old @log).size..@log.size { witness.was_planned(@log[i], old plans) }
  claim every i in (old @log).size..@log.size {
    witness.forsakes_nobody(@log[i].what, old @census.posts, @census.posts, @census.parties)
  }

  claim rounds.are_rests_of(plans, old plans)
  claim @follows(old self, turn_minutes)

  journeys.set_out(edit @census, edit @log)
  rounds.take_turns(edit @census, edit @log, edit plans)
  @census.walk()
  journeys.arrive(edit @census, edit @log)
  directions.give(@census, edit @log)
  @census.end_turn()
}

// It's the same storm, `minutes` later, and all that has been added to its log is from those
// minutes.
pub spec fn Storm.follows(self, earlier: Storm, minutes: Int) -> Bool {
  @census.minute == earlier.census.minute + minutes
    and @census.union == earlier.census.union
    and @census.parties.size == earlier.census.parties.size
    and (every at, party in @census.parties {
      party.household == earlier.census.parties[at].household
    })
    and earlier.log.is_prefix_of(@log)
    and every i in earlier.log.size..@log.size {
      earlier.census.minute <= @log[i].minute < @census.minute
    }
}
