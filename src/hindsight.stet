// Works out what would have changed the mind of a household that stayed, by putting imagined news
// through the same decision that it made in the storm.
import json { Json }
import ./events { Event, Happening }
import ./household { Household, HouseholdId }
import ./mind { is_persuaded }
import ./storm_time { Minute, last_hour, turn_minutes }
import ./union { PlaceId, Union }

pub data Neighbor { household: HouseholdId }

pub type Remedy =
  | megaphone
  | warning_visit
  | livestock_moved
  | word_of_relatives
  | neighbor_leaving(Neighbor)

pub Remedy is Json { tag = :member("is") }

// The last turn in which the village had a dry way to a shelter. Later news was of no use.
pub fn last_chance(union: Union, village: PlaceId) -> Minute {
  for hour in reverse 1..last_hour + 1 {
    has_way = union.next_path(village, union.shelters(), union.flooded(hour)) is not none
    if has_way { return hour * 60 - turn_minutes }
  }

  panic("no village is cut off before the storm begins")
}

// What had reached the household when the turn at `minute` began.
pub fn known_before(household: Household, log: [Event], minute: Minute) -> List<Event> {
  log.filter(event => event.minute < minute and event.reaches(household))
}

// Returns each of the smallest sets of remedies that would have persuaded the household, had they
// come in the turn at `minute`. If it was persuaded already, that's just the empty set.
pub fn smallest_remedies(
  household: Household,
  known: [Event],
  minute: Minute,
) -> List<List<Remedy>> {
  claim every remedies in result { would_persuade(household, known, remedies, minute) }

  var options: List<Remedy> = [:megaphone, :warning_visit, :livestock_moved, :word_of_relatives]
  for id in household.trusts { options.push(:neighbor_leaving(Neighbor { household: id })) }

  sets = subsets(options)
  for size in 0..=options.size {
    enough = sets.filter(set => set.size == size and would_persuade(household, known, set, minute))
    if not enough.is_empty() { return enough }
  }

  []
}

fn subsets(options: [Remedy]) -> List<List<Remedy>> {
  var sets: List<List<Remedy>> = [[]]
  for option in options { sets += sets.map(set => set + [option]) }
  sets
}

fn would_persuade(
  household: Household,
  known: [Event],
  remedies: [Remedy],
  minute: Minute,
) -> Bool {
  is_persuaded(
    household,
    known + remedies.map(remedy => Event { minute, what: remedy.imagined(household) }),
  )
}

// It doesn't matter which volunteer would have come.
fn Remedy.imagined(self, household: Household) -> Happening {
  match self {
    :megaphone => :megaphone(0, household.village)
    :warning_visit => :warned(0, household.id)
    :livestock_moved => :livestock_moved(0, household.id)
    :word_of_relatives => :told_relatives_left(0, household.id)
    :neighbor_leaving(neighbor) => :left(neighbor.household, household.village)
  }
}
