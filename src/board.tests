import ./household { Household }
import ./random_storms
import ./samples { exercise_of, family, megaphone, played, visit }

test "the team learns a household's mind only by calling on it" {
  households = [Household { ..family(0, 5), trusts: [1] }, family(1, 6)]
  seen = board("", exercise_of(played(households, [[megaphone(0), visit(0)]], 1)))
  weighing = Weighing { warning: 3, neighbors: 0, doubt: 5, livestock: 0, relatives: 0 }
  expect seen.households[0].learned
    == Learned { trusts: [1], relatives: none, weighing, shortfall: 2 }
  expect seen.households[1].learned is none
}

test "the board shows the latest directions, and a megaphone's give away nothing of a mind" {
  households = [family(0, 6), family(1, 6), Household { ..family(2, 6), is_outlying: true }]
  round: List<Stop> = [visit(0, :warning, 2), megaphone(0, 3), visit(0), megaphone(0)]
  seen = board("", exercise_of(played(households, [round], 1))).households
  expect seen.map(each => each.directed_to) == [some(3), some(3), none]
  expect seen[1].learned is none
}

test "the board shows water rising an hour before a path floods" {
  (hours, water) = each((0, Water.dry), (1, Water.rising), (2, Water.flooded))
  expect board("", exercise_of(played([], [], hours))).paths[3].water == water
}

// The proofs of these rules are about the census. This checks what the team is shown of it.
test "the board counts everyone where it shows them, and shows each escort" (seed: u32) {
  for hours in 0..=8 {
    storm = random_storms.random_storm_until(seed, hours * 60).0
    seen = board("", exercise_of(storm))
    var counted = Headcount { at_home: 0, on_path: 0, in_shelter: 0 }
    var inside = seen.places.map(_ => 0)
    expect seen.households.size == storm.census.parties.size
    for shown in seen.households {
      party = storm.census.party(shown.id)
      match shown.position {
        :at_home => {
          expect party.whereabouts is :home
          counted.at_home += shown.residents
        }
        :on_path(leg) | :stranded(leg) => {
          expect party.whereabouts == :on_path(leg)
          counted.on_path += shown.residents
          escorting: PostView = :escorting(AtHouse { household: shown.id })
          expect seen.volunteers.any(each => each.position == escorting)
            == (shown.escort_for is not none)
        }
        :in_shelter(at) => {
          expect party.whereabouts == :in_shelter(at.place)
          counted.in_shelter += shown.residents
          inside[Int(at.place)] += shown.residents
        }
      }
    }

    expect seen.residents == counted
    for at, place in seen.places {
      expect inside[at] == (place.sheltered else 0) and inside[at] <= (place.capacity else 0)
    }
  }
}
