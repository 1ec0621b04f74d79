// Works out what would have changed the mind of a household that stayed, by putting imagined news
// through the same decision that it made in the storm.
part proofs/hindsight

import json { Json }
import ./events { Event, Happening }
import ./household { Household, HouseholdId }
import ./mind { Mind, is_persuaded, mind_of }
import ./storm_time { Minute, flags_in, hour_of }

pub data Neighbor { household: HouseholdId }

pub type Remedy =
  | megaphone
  | warning_visit
  | livestock_moved
  | word_of_relatives
  | neighbor_leaving(Neighbor)

pub Remedy is Json { tag = :member("is") }

// What had reached the household when the turn at `minute` began.
pub fn known_before(household: Household, log: [Event], minute: Minute) -> List<Event> {
  claim mind_of(household, result) == mind_of(household, log.filter(event => event.minute < minute))

  proof filtering_early_changes_nothing(household, log, minute)
  log.filter(event => event.minute < minute and event.reaches(household))
}

// Returns each of the smallest sets of remedies that would have persuaded the household, had they
// come in the turn at `minute`. If it was persuaded already, that's just the empty set.
pub fn smallest_remedies(
  household: Household,
  known: [Event],
  minute: Minute,
) -> List<List<Remedy>> {
  claim every remedies in result {
    is_enough(household, mind_of(household, known), remedies, minute)
  }

  claim every remedies in result { names_only_trusted(household, remedies) }
  claim if can_be_persuaded(household, minute) { not result.is_empty() }

  var options: List<Remedy> = [:megaphone, :warning_visit, :livestock_moved, :word_of_relatives]
  options += household.trusts.map(id => Remedy.neighbor_leaving(Neighbor { household: id }))

  proof everything_is_enough(household, mind_of(household, known), options, minute)

  sets = subsets(options)
  for size in 0..options.size + 1 {
    // The search ends at the set of all the options, if not before.
    invariant if can_be_persuaded(household, minute) { size <= options.size }

    enough = sets.filter(set => set.size == size and would_persuade(household, known, set, minute))
    if not enough.is_empty() { return enough }
  }

  []
}

fn subsets(options: [Remedy]) -> List<List<Remedy>> {
  claim result.size > 0 and result[result.size - 1] == options
  claim every set in result {
    every remedy in set { options.has(remedy) }
  }

  var sets: List<List<Remedy>> = [[]]
  for option in options { sets += sets.map(set => set + [option]) }

  sets
}

fn would_persuade(
  household: Household,
  known: [Event],
  remedies: [Remedy],
  minute: Minute,
) -> Bool {
  claim result == is_enough(household, mind_of(household, known), remedies, minute)

  news = known + remedies.map(remedy => Event { minute, what: remedy.imagined(household) })
  proof remedies_add_up(household, known, remedies, minute, news)
  is_persuaded(household, news)
}

// It doesn't matter which volunteer would have come.
fn Remedy.imagined(self, household: Household) -> Happening {
  match self {
    :megaphone => :megaphone(0, household.village)
    :warning_visit => :warned(0, household.id)
    :livestock_moved => :livestock_moved(0, household.id)
    :word_of_relatives => :told_relatives_left(0, household.id)
    :neighbor_leaving(neighbor) => :left(neighbor.household, household.village)
  }
}

// README.md's table of weights, for a household that's in this mind and is given these remedies in
// the turn at `minute`. It shares no weight with mind.stet, and imagines no events.
pub spec fn is_enough(household: Household, known: Mind, remedies: [Remedy], minute: Int) -> Bool {
  livestock = match household.livestock {
    _ if known.is_livestock_safe or remedies.has(:livestock_moved) => 0
    :no_animals => 0
    :goats => 1
    :cattle => 3
  }

  relatives = if household.relatives is none or has_word(household, known, remedies) {
    0
  } else {
    2
  }

  neighbors = household.trusts.count(id => is_seen_to_go(id, known, remedies))
  warning = max(known.warning, warning_from(household, remedies, minute))
  warning + 2 * neighbors >= household.doubt + livestock + relatives
}

pub spec fn names_only_trusted(household: Household, remedies: [Remedy]) -> Bool {
  every remedy in remedies {
    if remedy is :neighbor_leaving(neighbor) { household.trusts.has(neighbor.household) }
  }
}

spec fn has_word(household: Household, known: Mind, remedies: [Remedy]) -> Bool {
  sees_them_go = household.relatives is some(kin)
    and remedies.has(:neighbor_leaving(Neighbor { household: kin }))
  known.knows_relatives_left or remedies.has(:word_of_relatives) or sees_them_go
}

spec fn is_seen_to_go(neighbor: HouseholdId, known: Mind, remedies: [Remedy]) -> Bool {
  known.trusted_gone.has(neighbor)
    or remedies.has(:neighbor_leaving(Neighbor { household: neighbor }))
}

spec fn warning_from(household: Household, remedies: [Remedy], minute: Int) -> Int {
  if remedies.has(:warning_visit) { return flags_at(minute) + 2 }
  if remedies.has(:megaphone) and not household.is_outlying { flags_at(minute) } else { 0 }
}

spec fn flags_at(minute: Int) -> Int {
  if minute < 120 { 1 } else if minute < 300 { 2 } else { 3 }
}

// A warning at the door, and every trusted neighbor's leaving, would outweigh its doubt.
pub spec fn can_be_persuaded(household: Household, minute: Int) -> Bool {
  flags_at(minute) + 2 + 2 * household.trusts.size >= household.doubt
}
