test "a seed always gives the same union, and another seed gives another" {
  expect scenario(7, 8) == scenario(7, 8)
  expect scenario(7, 8).households != scenario(8, 8).households
  (one, other) = each((3, 4294967299), (3, 4503599627370499), (4294967299, 4503599627370499))
  expect scenario(one, 3).households != scenario(other, 3).households
}

// Each household's doubt, and then the hour in which each path floods.
fn secrets_of(seed: Seed) -> Text {
  Scenario { union, households, .. } = scenario(seed, 3)
  doubts = households.map(household => "{household.doubt}")
  floods = union.paths.filter_map(path => path.floods_in).map(hour => "{hour}")
  "{doubts.join("")} {floods.join("")}"
}

test "a seed that trainers have used still gives the union that it did" {
  expect [secrets_of(0), secrets_of(3), secrets_of(4294967295)] == [
    "122234142162122123 548558776",
    "645415235611333322 458447887",
    "345445136365512565 456457678",
  ]
}

test "households trust their own neighbors, and have relatives elsewhere" (
  seed: Seed,
  size: VillageSize,
) {
  Scenario { union, households, .. } = scenario(seed, size)
  expect households.size == 6 * size
  for at, household in households {
    expect Int(household.id) == at and not union.place(household.village).is_shelter()
    expect 1 <= household.trusts.size <= 3 and not household.trusts.has(household.id)
    expect household.trusts.all(id => households[Int(id)].village == household.village)
    if household.relatives is some(id) { expect households[Int(id)].village != household.village }
  }
}

test "the shelters have room for everyone, and can be reached for three hours" (
  seed: Seed,
  size: VillageSize,
) {
  Scenario { union, households, .. } = scenario(seed, size)
  expect union.places.sum(place => Int(place.capacity)) >= households.sum(it => it.residents)
  expect union.flooded(3).is_empty() and not union.flooded(5).is_empty()
  for at, place in union.places {
    expect Int(place.id) == at
    expect place.is_shelter() or union.next_path(place.id, union.shelters(), []) is not none
  }
}
