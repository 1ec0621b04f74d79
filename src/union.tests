import ./samples

// In the sample, place 0 reaches shelter 2 by path 0 and then path 1, or more slowly by path 3.
test "a walker takes the quickest way that's open" {
  union = samples.small_union()
  expect union.next_path(0, [2], []) == some(0)
  expect union.next_path(1, [2], []) == some(1)
  expect union.next_path(0, [2], [0]) == some(3)
  expect union.next_path(0, [2], [0, 3]) is none
}

test "a walker heads for the nearest goal" {
  union = samples.small_union()
  expect union.next_path(1, [3, 2], []) == some(1)
  expect union.next_path(1, [3], []) == some(2)
  expect union.next_path(1, [], []) is none
  expect union.next_path(1, [1], []) is none
}

test "paths flood in turn, and stay flooded" {
  union = samples.small_union()
  expect union.flooded(1).is_empty()
  expect union.flooded(2) == [0]
  expect union.flooded(3) == [0, 3]
  expect union.flooded(8) == [0, 3]
}

test "the team's map has only the floods up to the next hour" {
  union = samples.small_union()
  expect union.as_seen_in(1).flooded(1).is_empty() and union.as_seen_in(1).flooded(8) == [0]
  expect union.as_seen_in(2) == union
}
