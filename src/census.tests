import ./samples { family, frail_family, small_union }

fn Census.pass_turns(edit self, count: Int) {
  for _ in 0..count {
    @walk()
    @end_turn()
  }
}

test "a shelter takes a household only if all of it fits" {
  lodger = Household { ..family(2, 1), residents: 1 }
  var census = Census(small_union(), [family(0, 1), family(1, 1), lodger])
  for id in 0..3 { expect census.set_out(HouseholdId(id), 3) == :started }
  census.pass_turns(3)
  expect not census.admit(0)  // It's still ten minutes away.
  census.pass_turns(1)
  expect census.admit(0)
  expect not census.admit(1)
  expect census.admit(2)
  expect census.occupancy(2) == 4
  expect census.party(1).whereabouts == :on_path(Leg { path: 3, to: 2, minutes_left: 0 })
}

test "someone who can't walk far goes with an escort, at half speed" {
  var census = Census(small_union(), [frail_family(0, 1)])
  volunteer = census.add_volunteer(0)
  expect census.set_out(0, 3) == :no_escort
  census.begin_escort(volunteer, 0)
  expect census.set_out(0, 3) == :started
  expect census.end_unused_escort(volunteer) is none
  census.pass_turns(7)
  expect not census.admit(0)
  census.pass_turns(1)
  expect census.admit(0)
  expect census.post(volunteer) == :at(2)
}

test "an escort is free again if the household stays at home" {
  var census = Census(small_union(), [frail_family(0, 1)])
  volunteer = census.add_volunteer(0)
  census.begin_escort(volunteer, 0)
  expect census.end_unused_escort(volunteer) == some(0)
  expect census.set_out(0, 3) == :no_escort
}

test "nobody steps onto a flooded path, but those who are on it wade to its end" {
  var census = Census(small_union(), [family(0, 1), family(1, 1)])
  (early, late) = (census.add_volunteer(0), census.add_volunteer(0))
  census.pass_turns(5)
  expect census.set_out(0, 0) == :started and census.send_volunteer(early, 0)
  census.pass_turns(1)
  expect census.set_out(1, 0) == :flooded and not census.send_volunteer(late, 0)
  census.pass_turns(1)
  expect census.party(0).standing_at() == some(1) and census.post(early) == :at(1)
}
