import ./household { Household }
import ./rounds { Stop }
import ./samples { escort, family, frail_family, megaphone, played, visit, waits }

// Each time that household 0 hears directions in three hours, as a minute and a shelter.
fn heard(household: Household, rounds: [List<Stop>]) -> List<(Int, Int)> {
  played([household], rounds, 3).log.filter_map(event => {
    :directed(_, shelter) = event.what else return none
    (Int(event.minute), Int(shelter))
  })
}

test "any visit directs a household, and so does an escort that it doesn't go with" {
  stop = each(visit(0, :warning, 3), visit(0, :livestock, 3), visit(0, :relatives, 3), escort(0, 3))
  outlying = Household { ..frail_family(0, 6), livestock: :goats, is_outlying: true }
  expect heard(outlying, [[stop]]) == [(0, 3)]
}

test "a megaphone directs its own village's homes, apart from the outlying ones" {
  expect heard(family(0, 6), [[megaphone(0, 3)]]) == [(0, 3)]
  expect heard(family(0, 6), [[megaphone(1, 3)]]).is_empty()
  expect heard(Household { ..family(0, 6), is_outlying: true }, [[megaphone(0, 3)]]).is_empty()
}

test "within a turn the door beats a megaphone, and otherwise whoever joined first wins" {
  (first, second, shelter) = each(
    (megaphone(0, 2), visit(0, :warning, 3), 3),
    (megaphone(0, 3), megaphone(0, 2), 3),
    (escort(0, 2), visit(0, :warning, 3), 2),
    (visit(0, :warning, 3), escort(0, 2), 3),
    (megaphone(0), megaphone(0, 3), 3),
    (visit(0), megaphone(0, 3), 3),
  )
  expect heard(frail_family(0, 6), [[first], [second]]) == [(0, shelter)]
}

// It leaves Shore in the turn at minute 20, and arrives in Market in the turn at minute 30.
test "a household on its way hears a megaphone only in the turn in which it arrives" {
  walker = Household { ..family(0, 1), is_outlying: each(true, false) }
  in_shore = waits(1) + [visit(0)] + List.filled(4, megaphone(0, 3))
  in_market = List.filled(4, megaphone(1, 2))
  expect heard(walker, [in_shore, in_market]) == [(30, 2)]
}
