import ./rounds { Stop }
import ./samples { family, megaphone, played, small_union, visit, waits }

test "each of the smallest remedies is found" {
  watcher = Household { ..family(0, 2), trusts: [1] }
  follows: Remedy = :neighbor_leaving(Neighbor { household: 1 })
  expect smallest_remedies(watcher, [], 0) == [[:warning_visit], [follows]]
  expect smallest_remedies(watcher, [], 120) == [[:megaphone], [:warning_visit], [follows]]

  outlying = Household { ..watcher, is_outlying: true }
  expect smallest_remedies(outlying, [], 120) == [[:warning_visit], [follows]]

  farm = Household { ..family(0, 3), livestock: :cattle, relatives: some(9) }
  expect smallest_remedies(farm, [], 0) == [[:warning_visit, :livestock_moved, :word_of_relatives]]
}

test "when the storm is replayed with the remedy, the household leaves" {
  farm = Household { ..family(0, 1), livestock: :cattle }
  storm = played([farm], [[megaphone(0)]], 8)
  expect storm.census.party(0).whereabouts is :home
  expect smallest_remedies(farm, known_before(farm, storm.log, 110), 100) == [[:livestock_moved]]

  round: List<Stop> = [megaphone(0)] + waits(9) + [visit(0, :livestock)]
  expect played([farm], [round], 8).census.party(0).whereabouts == :in_shelter(2)
}

// invent.tests checks that everyone trusts a neighbor.
test "even the most stubborn household that can be invented has a remedy, once two flags fly" {
  stubborn = Household {
    ..family(0, 6),
    trusts: [1],
    livestock: :cattle,
    relatives: some(9),
    is_outlying: true,
  }

  follows: Remedy = :neighbor_leaving(Neighbor { household: 1 })
  expect smallest_remedies(stubborn, [], each(120, 160))
    == [[:warning_visit, :livestock_moved, :word_of_relatives, follows]]
  expect smallest_remedies(stubborn, [], 110).is_empty()
}
