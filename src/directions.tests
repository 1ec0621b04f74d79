import ./board
import ./exercise { Exercise }
import ./household { Household }
import ./rounds { Stop }
import ./samples { escort, family, frail_family, megaphone, played, visit, waits, walk }
import ./workshops { team_workshop, workshop }

// Each time that household 0 hears directions in three hours, as a minute and a shelter.
fn heard(household: Household, rounds: [List<Stop>]) -> List<(Int, Int)> {
  played([household], rounds, 3).log.filter_map(event => {
    :directed(_, shelter) = event.what else return none
    (Int(event.minute), Int(shelter))
  })
}

test "any visit directs a household, and so does an escort that it doesn't go with" {
  stop = each(visit(0, :warning, 3), visit(0, :livestock, 3), visit(0, :relatives, 3), escort(0, 3))
  outlying = Household { ..frail_family(0, 6), livestock: :goats, is_outlying: true }
  expect heard(outlying, [[stop]]) == [(0, 3)]
}

test "a megaphone directs its own village's homes, apart from the outlying ones" {
  expect heard(family(0, 6), [[megaphone(0, 3)]]) == [(0, 3)]
  expect heard(family(0, 6), [[megaphone(1, 3)]]).is_empty()
  expect heard(Household { ..family(0, 6), is_outlying: true }, [[megaphone(0, 3)]]).is_empty()
}

test "within a turn the door beats a megaphone, and otherwise whoever joined first wins" {
  (first, second, shelter) = each(
    (megaphone(0, 2), visit(0, :warning, 3), 3),
    (megaphone(0, 3), megaphone(0, 2), 3),
    (escort(0, 2), visit(0, :warning, 3), 2),
    (visit(0, :warning, 3), escort(0, 2), 3),
    (megaphone(0), megaphone(0, 3), 3),
    (visit(0), megaphone(0, 3), 3),
  )
  expect heard(frail_family(0, 6), [[first], [second]]) == [(0, shelter)]
}

// It leaves Shore in the turn at minute 20, and arrives in Market in the turn at minute 30.
test "a household on its way hears a megaphone only in the turn in which it arrives" {
  walker = Household { ..family(0, 1), is_outlying: each(true, false) }
  in_shore = waits(1) + [visit(0)] + List.filled(4, megaphone(0, 3))
  in_market = List.filled(4, megaphone(1, 2))
  expect heard(walker, [in_shore, in_market]) == [(30, 2)]
}

// In the rest, shelter 6 is Keoratali School, 7 is Hatkhola Shelter and 8 is Uttar Para Madrasa.

// A household's journey, in the times that the reports give.
fn journey(exercise: Exercise, id: HouseholdId) -> List<Text> {
  exercise.storm.log.filter(event => event.what.household() == id).filter_map(event => {
    time = "{event.minute / 60 + 1}:{(event.minute % 60).zero_pad(2)}"
    match event.what {
      :left(_, _) => some("{time} leaves")
      :found_flooded(_, path) => some("{time} finds {exercise.storm.census.union.path(path).name}")
      :turned_away(_, shelter) => some("{time} turned away from {shelter}")
      :sheltered(_, shelter) => some("{time} safe in {shelter}")
      :stranded(_, place) => some("{time} stranded at {place}")
      else => none
    }
  })
}

fn directed_to(exercise: Exercise, id: Int) -> PlaceId? {
  board.board("", exercise).households[id].directed_to
}

test "directed households pass the nearest shelter by, and leave no sooner" {
  drill = workshop(3, [(1, [walk(2)]), (3, [megaphone(2, 7)])])
  expect journey(drill, 6) == ["3:10 leaves", "3:30 safe in 7"]
  expect journey(drill, 7) == ["3:20 leaves", "3:40 safe in 7"]
  expect journey(drill, 8).is_empty() and directed_to(drill, 8) == 7
}

test "later directions replace earlier ones, and a stop with no shelter leaves them" {
  earlier: List<(Int, List<Stop>)> = [(1, [walk(2)]), (2, [visit(7, :livestock, 8)])]
  expect journey(workshop(3, earlier + [(3, [megaphone(2, 7)])]), 7).last() == "3:40 safe in 7"

  drill = workshop(3, earlier + [(3, [megaphone(2)])])
  expect journey(drill, 6).last() == "3:10 safe in 6"
  expect journey(drill, 7).last() == "4:00 safe in 8"
}

test "a household follows the door over a megaphone, and the first megaphone over the second" {
  stops = [megaphone(2, 8), megaphone(2, 7), visit(6, :warning, 6)]
  drill = team_workshop(3, stops.map(stop => [(1, [walk(2)]), (3, [stop])]))
  expect journey(drill, 6).last() == "3:10 safe in 6"
  expect journey(drill, 7).last() == "4:00 safe in 8"
  expect directed_to(drill, 8) == 8
}

test "a household that has just left misses its own village's call, and hears one where it arrives" {
  drill = team_workshop(4, [
    [(1, [walk(0)]), (2, [megaphone(0), megaphone(0, 8)])],
    [(1, [walk(2)]), (2, waits(2) + [megaphone(2, 7)])],
  ])
  expect journey(drill, 1) == ["2:10 leaves", "2:50 safe in 7"] and directed_to(drill, 1) == 7
  expect journey(drill, 0) == ["2:20 leaves", "2:40 safe in 6"] and directed_to(drill, 0) is none
  expect journey(drill, 2).is_empty() and directed_to(drill, 2) == 8
}

test "directions tell of their own hour's floods, and not of the next's" {
  told = workshop(4, [(7, [visit(13, :warning, 6)])])
  expect journey(told, 13) == ["7:10 leaves", "7:10 safe in 7"] and directed_to(told, 13) == 6

  too_early = workshop(4, [(6, waits(5) + [visit(13, :warning, 6)])])
  expect journey(too_early, 13) == ["7:00 leaves", "7:20 finds the school lane", "7:40 safe in 7"]
}

fn escorted_to(shelter: PlaceId) -> Exercise {
  workshop(5, [
    (1, [walk(0)]),
    (3, [visit(0), visit(1), visit(2), walk(2)]),
    (5, [visit(7), visit(6), escort(6, shelter)]),
  ])
}

test "directions reserve no room" {
  expect journey(escorted_to(6), 6)
    == ["5:30 leaves", "5:40 turned away from 6", "6:10 finds the canal bank", "6:10 stranded at 2"]
  expect journey(escorted_to(7), 6).last() == "6:20 safe in 7"
}

fn called_in_jelepara(seed: u32, hour: Int, shelter: PlaceId?) -> Exercise {
  workshop(seed, [(1, [walk(0)]), (hour, waits(4) + [megaphone(0, shelter)])])
}

test "directions take households around the floods that would have stranded them" {
  id = HouseholdId(each(0, 1))
  undirected = journey(called_in_jelepara(40, 4, none), id)
  expect undirected.has("4:50 leaves") and undirected.last() == "5:10 stranded at 1"
  expect journey(called_in_jelepara(40, 4, some(7)), id) == ["4:50 leaves", "5:50 safe in 7"]
}

test "a household that's told of floods all around it stays at home, without going to look" {
  storm = played([family(0, 1)], [waits(12) + [megaphone(0, 2)]], 8)
  expect storm.log.map(event => event.what) == [:megaphone(0, 0), :directed(0, 2)]
}

test "a stranded household hears no megaphone" {
  drill = team_workshop(40, [
    [(1, [walk(0)]), (4, waits(4) + [megaphone(0)])],
    [(1, [walk(1)]), (5, waits(1) + [megaphone(1, 7), megaphone(1, 7)])],
  ])
  expect journey(drill, 0).last() == "5:10 stranded at 1" and directed_to(drill, 0) is none
  expect drill.storm.log.count(event => event.shelter == 7) == 2
}
