// What happens during the storm, and which households it can reach.
import ./household { Household, HouseholdId }
import ./storm_time { Minute, hour_of }
import ./union { PathId, PlaceId }

// A position in the list of volunteers.
pub type VolunteerId = distinct Int

pub type Happening =
  | megaphone(by: VolunteerId, village: PlaceId)
  | warned(by: VolunteerId, household: HouseholdId)
  | livestock_moved(by: VolunteerId, household: HouseholdId)
  | told_relatives_left(by: VolunteerId, household: HouseholdId)
  | had_no_word(by: VolunteerId, household: HouseholdId)
  | offered_escort(by: VolunteerId, household: HouseholdId)
  | escort_unused(by: VolunteerId, household: HouseholdId)
  | not_needed(by: VolunteerId, household: HouseholdId)
  | no_way(by: VolunteerId, place: PlaceId)
  | left(household: HouseholdId, village: PlaceId)
  | found_flooded(household: HouseholdId, path: PathId)
  | turned_away(household: HouseholdId, shelter: PlaceId)
  | sheltered(household: HouseholdId, shelter: PlaceId)
  | stranded(household: HouseholdId, place: PlaceId)
  | directed(household: HouseholdId, shelter: PlaceId)  // It heard a stop's directions.

// `minute` is the start of the turn in which it happened. If it's a volunteer's stop that gave
// directions, `shelter` is where to.
pub data Event { minute: Minute, what: Happening, shelter: PlaceId? = none }

pub const last_hour_with_phones = 4

// This is the only way that a household learns anything. What tells it nothing doesn't reach it.
pub fn Event.reaches(self, household: Household) -> Bool {
  match @what {
    :megaphone(_, village) => village == household.village and not household.is_outlying
    :left(other, village) => {
      is_phoned = household.relatives == other and hour_of(@minute) <= last_hour_with_phones
      village == household.village or is_phoned
    }
    :warned(_, id) | :livestock_moved(_, id) | :told_relatives_left(_, id) => id == household.id
    :found_flooded(id, _) | :turned_away(id, _) | :directed(id, _) => id == household.id
    :had_no_word(_, _) | :offered_escort(_, _) | :escort_unused(_, _) => false
    :not_needed(_, _) | :no_way(_, _) | :sheltered(_, _) | :stranded(_, _) => false
  }
}

pub fn Happening.volunteer(self) -> VolunteerId? {
  match self {
    :megaphone(by, _) | :no_way(by, _) | :not_needed(by, _) => by
    :warned(by, _) | :livestock_moved(by, _) | :told_relatives_left(by, _) => by
    :had_no_word(by, _) | :offered_escort(by, _) | :escort_unused(by, _) => by
    :left(_, _) | :found_flooded(_, _) | :turned_away(_, _) | :sheltered(_, _) | :stranded(_, _) =>
      none
    :directed(_, _) => none
  }
}

pub fn Happening.household(self) -> HouseholdId? {
  match self {
    :megaphone(_, _) | :no_way(_, _) => none
    :warned(_, id) | :livestock_moved(_, id) | :told_relatives_left(_, id) | :had_no_word(_, id) =>
      id
    :offered_escort(_, id) | :escort_unused(_, id) | :not_needed(_, id) => id
    :left(id, _)
      | :found_flooded(id, _)
      | :turned_away(id, _)
      | :sheltered(id, _)
      | :stranded(id, _)
      | :directed(id, _) => id
  }
}

// Returns the household, if a volunteer is at its door for a visit or an offer of an escort.
pub fn Happening.called_on(self) -> HouseholdId? {
  if self is :not_needed(_, _) or @volunteer() is none { none } else { @household() }
}

// It's what a `visit` stop comes to, whatever that was about.
pub fn Happening.is_visit(self) -> Bool {
  self is :warned(_, _) | :livestock_moved(_, _) | :told_relatives_left(_, _) | :had_no_word(_, _)
}
