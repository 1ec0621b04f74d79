// The households' part of a turn: leaving home, choosing a way, and asking at a shelter's door.
import ./census { Census, Party }
import ./events { Event }
import ./household { HouseholdId }
import ./mind { Directions, is_persuaded, mind_of }
import ./storm_time { hour_of }
import ./union { PathId, PlaceId, Union }

// Every household that wants to go, and is standing at a place, takes a path.
pub fn set_out(edit census: Census, edit log: List<Event>) {
  claim only_persuaded_left(old census.parties, census.parties, old log)
  claim adds_only_journeys(old log, log, census.minute)
  claim if is_truthful(old log, old census.parties) { is_truthful(log, census.parties) }

  // Decisions rest on earlier turns alone, so the order of the households doesn't matter.
  earlier = copy log
  for at in 0..census.parties.size {
    id = HouseholdId(at)
    wants_to_go = match census.party(id).whereabouts {
      :home => is_persuaded(census.party(id).household, earlier)
      :on_path(leg) => leg.minutes_left == 0 and not is_stranded(earlier, id)
      :in_shelter(_) => false
    }

    if wants_to_go { take_path(edit census, edit log, id) }
  }
}

// A household heads for the shelter that it's directed to, or else the nearest. It leaves out the
// shelters that it has found full, and the paths that it has found flooded or been told are.
// Returns none if it knows of no way.
pub fn chosen_path(
  union: Union,
  here: PlaceId,
  full: [PlaceId],
  flooded: [PathId],
  directions: Directions?,
) -> PathId? {
  hopes = union.shelters().filter(shelter => not full.has(shelter))
  told = directions else return union.next_path(here, hopes, flooded)
  avoid = flooded + union.flooded(hour_of(told.minute))
  directed = hopes.filter(shelter => shelter == told.shelter)
  union.next_path(here, directed, avoid) else union.next_path(here, hopes, avoid)
}

// Apart from directions, a household learns that a path has flooded only by trying it.
fn take_path(edit census: Census, edit log: List<Event>, id: HouseholdId) {
  claim census.parties.size == (old census.parties).size
  claim every at, party in census.parties {
    party.household == (old census.parties)[at].household
      and (at == Int(id) or party == (old census.parties)[at])
  }

  claim adds_only_journeys(old log, log, census.minute)
  claim if is_truthful(old log, old census.parties) { is_truthful(log, census.parties) }

  party = copy census.party(id)
  here = party.standing_at() else panic("only a household that's standing takes a path")
  (minute, is_home) = (census.minute, party.whereabouts is :home)
  loop {
    known = mind_of(party.household, log)
    path = chosen_path(
      census.union, here, known.full_shelters, known.flooded_paths, known.directions,
    ) else {
      if not is_home { log.push(Event { minute, what: :stranded(id, here) }) }
      return
    }

    match census.set_out(id, path) {
      :flooded => log.push(Event { minute, what: :found_flooded(id, path) })
      :no_escort => return
      :started => {
        if is_home { log.push(Event { minute, what: :left(id, here) }) }
        return
      }
    }
  }
}

// Every household that has just reached a shelter is let in or turned away.
pub fn arrive(edit census: Census, edit log: List<Event>) {
  claim same_at_home(old census.parties, census.parties)
  claim adds_only_journeys(old log, log, census.minute)
  claim if is_truthful(old log, old census.parties) { is_truthful(log, census.parties) }

  minute = census.minute
  for at in 0..census.parties.size {
    id = HouseholdId(at)
    :on_path(leg) = census.party(id).whereabouts else continue
    is_at_door = leg.minutes_left == 0 and census.union.place(leg.to).is_shelter()
    if not is_at_door or is_stranded(log, id) { continue }

    is_let_in = census.admit(id)
    log.push(Event {
      minute,
      what: if is_let_in { :sheltered(id, leg.to) } else { :turned_away(id, leg.to) },
    })
  }
}

// That's for good, since the water only rises and the shelters only fill.
pub fn is_stranded(log: [Event], id: HouseholdId) -> Bool {
  log.any(event => event.what is :stranded(household, _) and household == id)
}

pub spec fn only_persuaded_left(was: [Party], now: [Party], log: [Event]) -> Bool {
  was.size == now.size and every at, party in now {
    party.household == was[at].household
      and if was[at].whereabouts is :home and party.whereabouts is not :home {
        is_persuaded(party.household, log)
      }
  }
}

pub spec fn same_at_home(was: [Party], now: [Party]) -> Bool {
  was.size == now.size and every at, party in now {
    party.household == was[at].household
      and (party.whereabouts is :home) == (was[at].whereabouts is :home)
  }
}

// Every departure in the log really happened, and in that household's own village.
pub spec fn is_truthful(log: [Event], parties: [Party]) -> Bool {
  every event in log {
    if event.what is :left(id, village) {
      parties.get(Int(id)) is some(party)
        and party.whereabouts is not :home
        and party.household.village == village
    }
  }
}

// The log has only grown, by events of this turn that no volunteer had a part in, even by giving
// directions.
pub spec fn adds_only_journeys(was: [Event], now: [Event], minute: Int) -> Bool {
  was.is_prefix_of(now) and every i in was.size..now.size {
    now[i].minute == minute
      and now[i].what.volunteer() is none
      and now[i].what is not :directed(_, _)
  }
}
