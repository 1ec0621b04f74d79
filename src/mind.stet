// What a household knows, and whether that's enough to make it leave.
import json { Json }
import ./events { Event }
import ./household { Household, HouseholdId, Livestock }
import ./storm_time { Minute, flags_in, hour_of }
import ./union { PathId, PlaceId }

const face_to_face_weight = 2  // What a warning gains by being given at the door.
const neighbor_weight = 2
const relatives_weight = 2

table livestock_weight(livestock: Livestock) -> Int {
  :no_animals => 0
  :goats      => 1
  :cattle     => 3
}

// They also tell of every path that's flooded in the hour of `minute`. The water only rises, so
// the latest directions tell of all the floods that earlier ones did.
pub data Directions { shelter: PlaceId, minute: Minute }

pub data Mind {
  warning: Int,  // The strongest that it has heard. Hearing one again adds nothing.
  trusted_gone: List<HouseholdId>,
  knows_relatives_left: Bool,
  is_livestock_safe: Bool,
  flooded_paths: List<PathId>,
  full_shelters: List<PlaceId>,
  directions: Directions?,
}

pub fn mind_of(household: Household, log: [Event]) -> Mind {
  // A warning comes from a megaphone within earshot, or from a visit to this house.
  claim result.warning == 0 or any event in log {
    warning_in(event) == result.warning and match event.what {
      :megaphone(_, village) => village == household.village and not household.is_outlying
      :warned(_, id) => id == household.id
      else => false
    }
  }

  // A departure is seen in the household's own village, phoned in by relatives during the first
  // four hours, or told at its door.
  claim every neighbor in result.trusted_gone {
    household.trusts.has(neighbor) and any event in log { learns_of(household, neighbor, event) }
  }

  claim if result.knows_relatives_left {
    any event in log {
      (household.relatives is some(kin) and learns_of(household, kin, event))
        or (event.what is :told_relatives_left(_, id) and id == household.id)
    }
  }

  // It has only directions that it heard itself.
  claim if result.directions is some(told) {
    any event in log {
      event.what == :directed(household.id, told.shelter) and event.minute == told.minute
    }
  }

  // Nothing that reaches it is missed.
  claim result.warning >= 0
  claim every event in log {
    if event.reaches(household) { warning_in(event) <= result.warning }
  }

  claim result.is_livestock_safe
    == any event in log { event.what is :livestock_moved(_, id) and id == household.id }
  claim every event in log {
    if (household.relatives is some(kin) and learns_of(household, kin, event))
        or (event.what is :told_relatives_left(_, id) and id == household.id) {
      result.knows_relatives_left
    }
  }

  claim every neighbor in household.trusts {
    every event in log {
      if learns_of(household, neighbor, event) { result.trusted_gone.has(neighbor) }
    }
  }

  claim result.trusted_gone.size == household.trusts.count(id => result.trusted_gone.has(id))

  known = log.filter(event => event.reaches(household))
  Mind {
    warning: known.map(event => warning_in(event)).max() else 0,
    trusted_gone: household.trusts.filter(id => known.any(event => is_departure_of(event, id))),
    knows_relatives_left: known.any(event => match event.what {
      :left(id, _) => household.relatives == id
      :told_relatives_left(_, _) => true
      else => false
    }),
    is_livestock_safe: known.any(event => event.what is :livestock_moved(_, _)),
    flooded_paths: known.filter_map(event => if event.what is :found_flooded(_, path) {
      path
    } else {
      none
    }),
    full_shelters: known.filter_map(event => if event.what is :turned_away(_, shelter) {
      shelter
    } else {
      none
    }),
    directions: latest_directions(household.id, known),
  }
}

pub fn latest_directions(household: HouseholdId, log: [Event]) -> Directions? {
  for event in reverse log {
    if event.what is :directed(id, shelter) and id == household {
      return Directions { shelter, minute: event.minute }
    }
  }

  none
}

spec fn learns_of(household: Household, other: HouseholdId, event: Event) -> Bool {
  event.what is :left(id, village)
    and id == other
    and (village == household.village or (household.relatives == other and event.minute < 240))
}

// Two storms that differ only in what couldn't reach a household leave it in the same mind.
pub proof fn the_rest_is_unknown(household: Household, one: [Event], other: [Event]) {
  require one.filter(event => event.reaches(household))
    == other.filter(event => event.reaches(household))

  claim mind_of(household, one) == mind_of(household, other)
}

// Two storms that differ only in directions give a household the same reasons to leave.
pub proof fn directions_persuade_nobody(household: Household, one: [Event], other: [Event]) {
  require has_the_rest_of(one, other), has_the_rest_of(other, one)

  claim mind_of(household, one).weigh(household) == mind_of(household, other).weigh(household)
}

// All that happens in `other` happens in `one` too, apart from giving and hearing directions.
spec fn has_the_rest_of(one: [Event], other: [Event]) -> Bool {
  every event in other {
    event.what is :directed(_, _)
      or any twin in one { twin.minute == event.minute and twin.what == event.what }
  }
}

fn warning_in(event: Event) -> Int {
  match event.what {
    :megaphone(_, _) => flags_in(hour_of(event.minute))
    :warned(_, _) => flags_in(hour_of(event.minute)) + face_to_face_weight
    else => 0
  }
}

fn is_departure_of(event: Event, household: HouseholdId) -> Bool {
  event.what is :left(id, _) and id == household
}

// The first two are reasons to go, and the rest are reasons to stay.
pub data Weighing is Json {
  warning: Int,
  neighbors: Int,
  doubt: Int,
  livestock: Int,
  relatives: Int,
}

pub fn Mind.weigh(self, household: Household) -> Weighing {
  waits_for_relatives = household.relatives is not none and not @knows_relatives_left
  Weighing {
    warning: @warning,
    neighbors: neighbor_weight * @trusted_gone.size,
    doubt: household.doubt,
    livestock: if @is_livestock_safe { 0 } else { livestock_weight(household.livestock) },
    relatives: if waits_for_relatives { relatives_weight } else { 0 },
  }
}

// How much more it would take to make the household leave.
pub fn Weighing.shortfall(self) -> Int {
  max(@doubt + @livestock + @relatives - @warning - @neighbors, 0)
}

pub fn is_persuaded(household: Household, log: [Event]) -> Bool {
  // Nobody leaves without having heard a warning, or seen a trusted neighbor go.
  claim if result {
    mind_of(household, log).warning > 0 or not mind_of(household, log).trusted_gone.is_empty()
  }

  mind_of(household, log).weigh(household).shortfall() == 0
}
