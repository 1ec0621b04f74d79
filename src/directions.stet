// Works out which households hear the directions that volunteers give in a turn.
import ./census { Census, Party }
import ./events { Event }
import ./household { HouseholdId }
import ./journeys
import ./union { PlaceId }
import ./witness

// This comes after everyone has walked. A household that's within earshot of several stops keeps
// the directions of just one, so only those are recorded.
pub fn give(census: Census, edit log: List<Event>) {
  claim (old log).is_prefix_of(log)
  claim every i in (old log).size..log.size {
    log[i].minute == census.minute and log[i].what is :directed(_, _)
  }

  claim every i in (old log).size..log.size { witness.could_be_heard(log[i], log, census.parties) }

  minute = census.minute
  given = log.filter(event => event.minute == minute and event.shelter is not none)
  if given.is_empty() { return }

  for party in census.parties {
    shelter = heard_by(party, given, log) else continue
    log.push(Event { minute, what: :directed(party.household.id, shelter) })
  }
}

// `given` has one turn's stops, in the order in which their volunteers joined.
fn heard_by(party: Party, given: [Event], log: [Event]) -> PlaceId? {
  household = party.household
  match party.whereabouts {
    :home if household.is_outlying => told_at_door(household.id, given)
    :home => told_at_door(household.id, given) else called_in(household.village, given)
    :on_path(leg) => {
      // Only a stranded household stands at the end of a path for longer than a turn.
      has_just_arrived = leg.minutes_left == 0 and not journeys.is_stranded(log, household.id)
      if has_just_arrived { called_in(leg.to, given) } else { none }
    }
    :in_shelter(_) => none
  }
}

fn told_at_door(id: HouseholdId, given: [Event]) -> PlaceId? {
  given.first_where(event => event.what.called_on() == id)?.shelter
}

// `given` has the stops that gave directions in one turn.
pub fn called_in(village: PlaceId, given: [Event]) -> PlaceId? {
  given.first_where(event => event.what is :megaphone(_, place) and place == village)?.shelter
}
