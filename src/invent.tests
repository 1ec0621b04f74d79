test "a seed always gives the same union, and another seed gives another" {
  expect scenario(7, 8) == scenario(7, 8)
  expect scenario(7, 8).households != scenario(8, 8).households
}

test "households trust their own neighbors, and have relatives elsewhere" (
  seed: u32,
  size: VillageSize,
) {
  Scenario { union, households, .. } = scenario(seed, size)
  expect households.size == 6 * size
  for at, household in households {
    expect Int(household.id) == at and not union.place(household.village).is_shelter()
    expect 1 <= household.trusts.size <= 3 and not household.trusts.has(household.id)
    expect household.trusts.all(id => households[Int(id)].village == household.village)
    if household.relatives is some(id) { expect households[Int(id)].village != household.village }
  }
}

test "the shelters have room for everyone, and can be reached for three hours" (
  seed: u32,
  size: VillageSize,
) {
  Scenario { union, households, .. } = scenario(seed, size)
  expect union.places.sum(place => Int(place.capacity)) >= households.sum(it => it.residents)
  expect union.flooded(3).is_empty() and not union.flooded(5).is_empty()
  for at, place in union.places {
    expect Int(place.id) == at
    expect place.is_shelter() or union.next_path(place.id, union.shelters(), []) is not none
  }
}
