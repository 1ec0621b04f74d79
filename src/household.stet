// What a household is like. None of this changes during the storm.
import ./union { PlaceId }

// A position in the list of households.
pub type HouseholdId = distinct Int

pub type Residents = Int where 1 <= it <= 20

// How much it takes to get a household moving, even with nothing else to hold it back.
pub type Doubt = Int where 1 <= it <= 6

pub type Livestock = no_animals | goats | cattle

pub data Household {
  id: HouseholdId,
  name: Text,
  village: PlaceId,
  residents: Residents,
  escort_for: Text? = none,   // The resident who can't walk far, if there is one.
  is_outlying: Bool = false,  // The house is out of a megaphone's earshot.
  livestock: Livestock = :no_animals,
  doubt: Doubt,
  trusts: List<HouseholdId> = [],  // Neighbors in the same village.
  relatives: HouseholdId? = none,  // Kin in another village, whom it won't lightly leave without.
}

pub fn Household.needs_escort(self) -> Bool { @escort_for is not none }

// Someone who can't walk far takes twice as long over a path.
pub fn Household.slowness(self) -> Int {
  if @needs_escort() { 2 } else { 1 }
}
