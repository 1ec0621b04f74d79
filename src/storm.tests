import ./census { Leg }
import ./events { Happening }
import ./household { HouseholdId }
import ./samples { family, frail_family, small_union }

fn Storm.play_until(edit self, minute: Int) {
  var plans = List<List<Stop>>()
  while @census.minute < minute { @play_turn(edit plans) }
}

// Plays a turn in which a megaphone is used in Shore.
fn Storm.warn_shore(edit self) {
  minute = @census.minute
  @play_until(minute + 10)
  @log.push(Event { minute, what: :megaphone(0, 0) })
}

fn Storm.minute_of(self, what: Happening) -> Int? {
  @log.first_where(event => event.what == what).map(event => event.minute)
}

test "without a warning, nobody moves" {
  var storm = Storm(small_union(), [family(0, 1)])
  storm.play_until(480)
  expect storm.log.is_empty() and storm.census.party(0).whereabouts is :home
}

test "a departure spreads by trust, one turn at a time, in whatever order households are listed" {
  (first, second, third) = each((0, 1, 2), (2, 1, 0))
  households = [
    family(HouseholdId(first), 1),
    Household { ..family(HouseholdId(second), 3), trusts: [HouseholdId(first)] },
    Household { ..family(HouseholdId(third), 3), trusts: [HouseholdId(second)] },
  ]
  var storm = Storm(small_union(), households.sorted_by(household => household.id))
  storm.warn_shore()
  storm.play_until(60)
  expect [first, second, third].map(id => storm.minute_of(:left(HouseholdId(id), 0)))
    == [some(10), some(20), some(30)]
}

test "a household that finds a shelter full walks on to the next" {
  var storm = Storm(small_union(), [family(0, 1), family(1, 1)])
  storm.warn_shore()
  storm.play_until(120)
  expect storm.minute_of(:sheltered(0, 2)) == 30
  expect storm.minute_of(:turned_away(1, 2)) == 30
  expect storm.minute_of(:sheltered(1, 3)) == 70
}

test "a household that finds a path flooded takes another" {
  var storm = Storm(small_union(), [family(0, 1)])
  storm.play_until(60)
  storm.warn_shore()
  storm.play_until(120)
  expect storm.minute_of(:found_flooded(0, 0)) == 70
  expect storm.minute_of(:sheltered(0, 2)) == 100
}

test "a household that's persuaded too late is cut off at home" {
  var storm = Storm(small_union(), [family(0, 1)])
  storm.play_until(120)
  storm.warn_shore()
  storm.play_until(480)
  expect storm.census.party(0).whereabouts is :home
  expect storm.log[1..].map(event => event.what) == [:found_flooded(0, 0), :found_flooded(0, 3)]
}

test "a household with no way on is stranded, and is still counted on its path" {
  var union = small_union()
  union.paths[2].floods_in = 2
  var storm = Storm(union, [family(0, 1), family(1, 1)])
  storm.play_until(10)
  storm.warn_shore()
  storm.play_until(480)
  expect storm.census.party(1).whereabouts == :on_path(Leg { path: 1, to: 1, minutes_left: 0 })
  expect storm.log.count(event => event.what == :stranded(1, 1)) == 1
}

test "a household that needs an escort stays at home without one" {
  var storm = Storm(small_union(), [frail_family(0, 1)])
  storm.warn_shore()
  storm.play_until(480)
  expect storm.census.party(0).whereabouts is :home
}
