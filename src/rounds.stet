// The volunteers' part of a turn. They have radios, so they know who has left and what's flooded.
import json { Json }
import ./census { Census }
import ./events { Event, Happening, VolunteerId }
import ./household { HouseholdId }
import ./journeys { is_truthful }
import ./union { PlaceId }
import ./witness { forsakes_nobody, is_on, is_possible, was_planned }

pub type Topic = warning | livestock | relatives

pub data AtPlace { place: PlaceId }
pub data AtHouse { household: HouseholdId }

// A stop with a `shelter` also gives directions to it.
pub data Megaphone { place: PlaceId, shelter: PlaceId? = none }
pub data Visit { household: HouseholdId, about: Topic = :warning, shelter: PlaceId? = none }
pub data Escort { household: HouseholdId, shelter: PlaceId? = none }

// A volunteer walks to each stop by the quickest dry way. All but a `walk` then take one turn.
pub type Stop = megaphone(Megaphone) | visit(Visit) | escort(Escort) | walk(AtPlace) | wait
pub Stop is Json { tag = :member("do") }

pub type Mistake =
  | no_such_place
  | no_such_household
  | not_a_village
  | needs_no_escort
  | has_no_livestock
  | not_a_shelter

// Uses only what the team can see, so that a refusal gives nothing away.
pub fn Stop.mistake(self, census: Census) -> Mistake? {
  @mistake_in_target(census) else @mistake_in_directions(census)
}

fn Stop.mistake_in_target(self, census: Census) -> Mistake? {
  match self {
    :megaphone(Megaphone { place: id, .. }) | :walk(AtPlace { place: id }) => {
      place = census.union.places.get(Int(id)) else return :no_such_place
      if self is :megaphone(_) and place.is_shelter() { :not_a_village } else { none }
    }
    :visit(visit) => {
      party = census.parties.get(Int(visit.household)) else return :no_such_household
      is_pointless = visit.about is :livestock and party.household.livestock is :no_animals
      if is_pointless { :has_no_livestock } else { none }
    }
    :escort(at) => {
      party = census.parties.get(Int(at.household)) else return :no_such_household
      if party.household.needs_escort() { none } else { :needs_no_escort }
    }
    :wait => none
  }
}

// A shelter that's full or cut off is no mistake.
fn Stop.mistake_in_directions(self, census: Census) -> Mistake? {
  place = census.union.places.get(Int(try @shelter())) else return :no_such_place
  if place.is_shelter() { none } else { :not_a_shelter }
}

fn Stop.shelter(self) -> PlaceId? {
  match self {
    :megaphone(call) => call.shelter
    :visit(visit) => visit.shelter
    :escort(offer) => offer.shelter
    :walk(_) | :wait => none
  }
}

pub fn Stop.household(self) -> HouseholdId? {
  match self {
    :visit(visit) => visit.household
    :escort(at) => at.household
    :megaphone(_) | :walk(_) | :wait => none
  }
}

// Returns none for a stop that can be made anywhere.
pub fn Stop.place(self, census: Census) -> PlaceId? {
  if self is :megaphone(Megaphone { place, .. }) | :walk(AtPlace { place }) { return place }
  census.party(try @household()).household.village
}

pub fn take_turns(edit census: Census, edit log: List<Event>, edit plans: [List<Stop>]) {
  claim census.parties == old census.parties and (old log).is_prefix_of(log)
  claim if is_truthful(old log, census.parties) { is_truthful(log, census.parties) }
  claim every i in (old log).size..log.size {
    log[i].minute == census.minute and is_possible(log[i].what, old census.posts, census.parties)
  }

  claim every i in (old log).size..log.size { log[i].what is not :directed(_, _) }
  claim every i in (old log).size..log.size { was_planned(log[i], old plans) }
  claim every i in (old log).size..log.size {
    forsakes_nobody(log[i].what, old census.posts, census.posts, census.parties)
  }

  claim are_rests_of(plans, old plans)

  for at in 0..plans.size {
    // Those who have yet to take their turn are still where they began.
    invariant every other in at..plans.size {
      census.posts.get(other) == (old census.posts).get(other)
    }

    // An offer that was a reason to skip came from someone whose turn is over, so it still stands.
    invariant every i in (old log).size..log.size {
      forsakes_nobody(log[i].what, old census.posts, census.posts.first_items(at), census.parties)
    }

    for event in take_turn(edit census, VolunteerId(at), edit plans[at]) { log.push(event) }
  }
}

// Stops that can't be made are dropped, and cost no time.
fn take_turn(edit census: Census, id: VolunteerId, edit round: List<Stop>) -> List<Event> {
  claim census.parties == old census.parties
  claim every event in result {
    event.minute == census.minute
      and event.what.volunteer() == id
      and is_possible(event.what, old census.posts, census.parties)
  }

  claim every event in result {
    forsakes_nobody(event.what, old census.posts, census.posts.first_items(Int(id)), census.parties)
  }

  claim every event in result { is_on(event, old round) }
  claim is_rest_of(round, old round)
  claim census.posts.size == (old census.posts).size
  claim every at, post in census.posts { at == Int(id) or post == (old census.posts)[at] }

  minute = census.minute
  var done = List<Event>()
  if census.end_unused_escort(id) is some(household) {
    done.push(Event { minute, what: :escort_unused(id, household) })
  }

  :at(here) = census.post(id) else return done

  while not round.is_empty() {
    // Dropping a stop moves nobody.
    invariant census.parties == old census.parties and census.posts.get(Int(id)) == some(:at(here))

    stop = round[0]
    place = stop.place(census) else here
    if stop.household() is some(household) and not is_wanted(stop, household, id, census) {
      done.push(Event { minute, what: :not_needed(id, household) })
    } else if place != here {
      if start_walking(edit census, id, here, place) { return done }
      done.push(Event { minute, what: :no_way(id, place) })
    } else if stop is not :walk(_) {
      round.remove(0)
      if make_stop(edit census, id, stop) is some(what) {
        done.push(Event { minute, what, shelter: stop.shelter() })
      }

      return done
    }

    round.remove(0)
  }

  done
}

// Stops have only been taken off the front of each round.
pub spec fn are_rests_of(rests: [List<Stop>], plans: [List<Stop>]) -> Bool {
  rests.size == plans.size and every at, rest in rests { is_rest_of(rest, plans[at]) }
}

pub spec fn is_rest_of(rest: [Stop], round: [Stop]) -> Bool {
  rest.size <= round.size and rest == round[round.size - rest.size..]
}

// An offer of an escort may be turned down, so only one that's made in this turn, in the village
// where this volunteer stands, takes the place of theirs. Those who come after them have yet to
// take their turn, so any offer of theirs has already been turned down.
fn is_wanted(stop: Stop, household: HouseholdId, by: VolunteerId, census: Census) -> Bool {
  party = census.party(household)
  is_beaten_to_it = stop is :escort(_)
    and census.post(by) == :at(party.household.village)
    and census.posts[..Int(by)].has(:escorting(household))
  party.whereabouts is :home and not is_beaten_to_it
}

// Returns false if there's no dry way.
fn start_walking(edit census: Census, id: VolunteerId, from: PlaceId, to: PlaceId) -> Bool {
  path = census.union.next_path(from, [to], census.union.flooded(census.hour())) else return false
  if not census.send_volunteer(id, path) { panic("the way avoids flooded paths") }
  true
}

fn make_stop(edit census: Census, id: VolunteerId, stop: Stop) -> Happening? {
  match stop {
    :megaphone(at) => :megaphone(id, at.place)
    :visit(Visit { household, about: :warning, .. }) => :warned(id, household)
    :visit(Visit { household, about: :livestock, .. }) => :livestock_moved(id, household)
    :visit(Visit { household, about: :relatives, .. }) => {
      has_word = census.party(household).household.relatives is some(kin)
        and census.party(kin).whereabouts is not :home
      if has_word { :told_relatives_left(id, household) } else { :had_no_word(id, household) }
    }
    :escort(at) => {
      census.begin_escort(id, at.household)
      :offered_escort(id, at.household)
    }
    :walk(_) | :wait => none
  }
}
