// Checks that the exercise is worth playing, by letting simple teams of four play it. They can
// read every household's mind, which real volunteers can't.
import ./mind { mind_of }
import ./random_storms { invented }
import ./rounds { Stop }
import ./samples { escort, megaphone, visit }
import ./storm { Storm }
import ./storm_time
import ./union { PlaceId }

// The villages that each volunteer looks after, from the sea inland.
const beats: List<List<PlaceId>> = [[0, 3], [1, 3], [2, 4], [3, 5]]

type Tactic = megaphones | door_to_door

fn next_stop(storm: Storm, village: PlaceId, tactic: Tactic) -> Stop? {
  flags = storm_time.flags_in(storm.census.hour())
  for party in storm.census.parties {
    household = party.household
    if household.village != village or party.whereabouts is not :home { continue }
    is_unwarned = mind_of(household, storm.log).warning < flags
    if is_unwarned and not household.is_outlying { return megaphone(village) }
  }

  if tactic is :megaphones { return none }
  var escorts = List<Stop>()
  for party in storm.census.parties {
    household = party.household
    if household.village != village or party.whereabouts is not :home { continue }
    weighing = mind_of(household, storm.log).weigh(household)
    if weighing.shortfall() == 0 {
      if household.needs_escort() { escorts.push(escort(household.id)) }
    } else if weighing.warning < flags + 2 {
      return visit(household.id)
    } else if weighing.livestock > 0 {
      return visit(household.id, :livestock)
    }
  }

  escorts.first()
}

fn percent_sheltered(seed: u32, tactic: Tactic) -> Int {
  var storm = invented(seed, 8, beats.size)
  while not storm.census.is_over() {
    var plans = beats.map(beat => beat.filter_map(village => next_stop(storm, village, tactic)))
    storm.play_turn(edit plans)
  }

  sheltered = storm.census.union.shelters().sum(shelter => storm.census.occupancy(shelter))
  100 * sheltered / storm.census.parties.sum(party => party.household.residents)
}

test "megaphones alone leave many behind, and going door to door saves far more" {
  seed = u32(each(1..7))
  expect 10 <= percent_sheltered(seed, :megaphones) <= 60
  expect 70 <= percent_sheltered(seed, :door_to_door) < 100
}
