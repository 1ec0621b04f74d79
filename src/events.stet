// What happens during the storm, and which households it can reach.
import ./household { Household, HouseholdId }
import ./storm_time { Minute, hour_of }
import ./union { PathId, PlaceId }

// A position in the list of volunteers.
pub type VolunteerId = distinct Int

pub type Happening =
  | megaphone(by: VolunteerId, village: PlaceId)
  | warned(by: VolunteerId, household: HouseholdId)
  | livestock_moved(by: VolunteerId, household: HouseholdId)
  | told_relatives_left(by: VolunteerId, household: HouseholdId)
  | had_no_word(by: VolunteerId, household: HouseholdId)
  | offered_escort(by: VolunteerId, household: HouseholdId)
  | escort_unused(by: VolunteerId, household: HouseholdId)
  | not_needed(by: VolunteerId, household: HouseholdId)
  | no_way(by: VolunteerId, place: PlaceId)
  | left(household: HouseholdId, village: PlaceId)
  | found_flooded(household: HouseholdId, path: PathId)
  | turned_away(household: HouseholdId, shelter: PlaceId)
  | sheltered(household: HouseholdId, shelter: PlaceId)
  | stranded(household: HouseholdId, place: PlaceId)

// `minute` is the start of the turn in which it happened.
pub data Event { minute: Minute, what: Happening }

pub const last_hour_with_phones = 4

// This is the only way that a household learns anything. What tells it nothing doesn't reach it.
pub fn Event.reaches(self, household: Household) -> Bool {
  match @what {
    :megaphone(_, village) => village == household.village and not household.is_outlying
    :left(other, village) => {
      is_phoned = household.relatives == other and hour_of(@minute) <= last_hour_with_phones
      village == household.village or is_phoned
    }
    :warned(_, id) | :livestock_moved(_, id) | :told_relatives_left(_, id) => id == household.id
    :found_flooded(id, _) | :turned_away(id, _) => id == household.id
    :had_no_word(_, _) | :offered_escort(_, _) | :escort_unused(_, _) => false
    :not_needed(_, _) | :no_way(_, _) | :sheltered(_, _) | :stranded(_, _) => false
  }
}
