import ./household { Household }
import ./samples { exercise_of, family, megaphone, played, visit }

test "the team learns a household's mind only by calling on it" {
  households = [Household { ..family(0, 5), trusts: [1] }, family(1, 6)]
  seen = board("", exercise_of(played(households, [[megaphone(0), visit(0)]], 1)))
  weighing = Weighing { warning: 3, neighbors: 0, doubt: 5, livestock: 0, relatives: 0 }
  expect seen.households[0].learned
    == Learned { trusts: [1], relatives: none, weighing, shortfall: 2 }
  expect seen.households[1].learned is none
}

test "the board shows water rising an hour before a path floods" {
  (hours, water) = each((0, Water.dry), (1, Water.rising), (2, Water.flooded))
  expect board("", exercise_of(played([], [], hours))).paths[3].water == water
}
