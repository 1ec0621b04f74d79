// What it takes for news of a volunteer to be true. Only claims use this.
import ./census { Party, Post }
import ./events { Event, Happening, VolunteerId }
import ./household { HouseholdId }
import ./rounds { Escort, Megaphone, Stop, Visit }
import ./union { PlaceId }

// The volunteer who's named is standing there, any household that they call on is at home, and
// word of its relatives is true.
pub spec fn is_possible(what: Happening, posts: [Post], parties: [Party]) -> Bool {
  match what {
    :megaphone(by, village) => is_at(by, village, posts, parties)
    :warned(by, id) | :livestock_moved(by, id) => is_at_door(by, id, posts, parties)
    :had_no_word(by, id) | :offered_escort(by, id) | :escort_unused(by, id) =>
      is_at_door(by, id, posts, parties)
    :told_relatives_left(by, id) => is_at_door(by, id, posts, parties)
      and parties[Int(id)].household.relatives is some(kin)
      and parties.get(Int(kin)) is some(party)
      and party.whereabouts is not :home
    else => true
  }
}

// An escort is in the village for as long as their household is at home.
spec fn is_at(by: VolunteerId, place: PlaceId, posts: [Post], parties: [Party]) -> Bool {
  match posts.get(Int(by)) {
    some(:at(here)) => here == place
    some(:escorting(id)) => parties.get(Int(id)) is some(party)
      and party.whereabouts is :home
      and party.household.village == place
    some(:on_path(_)) | none => false
  }
}

spec fn is_at_door(by: VolunteerId, id: HouseholdId, posts: [Post], parties: [Party]) -> Bool {
  parties.get(Int(id)) is some(party)
    and party.whereabouts is :home
    and is_at(by, party.household.village, posts, parties)
}

// A volunteer skips a household that's still at home only from its door, and only if someone else
// is there to escort it as the turn ends. `was` is where the volunteers began the turn.
pub spec fn forsakes_nobody(what: Happening, was: [Post], now: [Post], parties: [Party]) -> Bool {
  :not_needed(by, id) = what else return true
  if parties.get(Int(id)) is some(party) and party.whereabouts is :home {
    is_at_door(by, id, was, parties) and now.has(:escorting(id))
  }
}

// Whatever could change a household's mind, or its way, was a stop on that volunteer's round.
pub spec fn was_planned(event: Event, plans: [List<Stop>]) -> Bool {
  if event.what.volunteer() is some(by) {
    plans.get(Int(by)) is some(round) and is_on(event, round)
  }
}

pub spec fn is_on(event: Event, round: [Stop]) -> Bool {
  shelter = event.shelter
  match event.what {
    :megaphone(_, place) => round.has(:megaphone(Megaphone { place, shelter }))
    :warned(_, household) => round.has(:visit(Visit { household, about: :warning, shelter }))
    :livestock_moved(_, household) =>
      round.has(:visit(Visit { household, about: :livestock, shelter }))
    :told_relatives_left(_, household) | :had_no_word(_, household) =>
      round.has(:visit(Visit { household, about: :relatives, shelter }))
    :offered_escort(_, household) => round.has(:escort(Escort { household, shelter }))
    else => shelter is none
  }
}

// A household hears only directions that a stop gave in that turn, and that could reach it.
// `parties` is where everyone is as the turn ends.
pub spec fn could_be_heard(event: Event, log: [Event], parties: [Party]) -> Bool {
  :directed(id, shelter) = event.what else return true
  any party in parties {
    party.household.id == id and any stop in log {
      stop.minute == event.minute and stop.shelter == shelter and carries_to(stop.what, party, log)
    }
  }
}

pub spec fn carries_to(what: Happening, party: Party, log: [Event]) -> Bool {
  household = party.household
  match what {
    :megaphone(_, village) => match party.whereabouts {
      :home => village == household.village and not household.is_outlying
      :on_path(leg) => leg.to == village
        and leg.minutes_left == 0
        and every event in log { not (event.what is :stranded(id, _) and id == household.id) }
      :in_shelter(_) => false
    }
    :warned(_, id) | :livestock_moved(_, id) | :told_relatives_left(_, id) =>
      id == household.id and party.whereabouts is :home
    :had_no_word(_, id) | :offered_escort(_, id) | :escort_unused(_, id) =>
      id == household.id and party.whereabouts is :home
    else => false
  }
}
