import random
import ./census { Census }
import ./debrief
import ./invent
import ./random_storms
import ./rounds { Stop }
import ./samples { family, megaphone, small_union, waits }
import ./storm_hour { play_hour }
import ./storm_time { Time }

// Plays a storm in which the School, which holds 4, is the only shelter. Household 1 lives in
// Market, and takes 3 of its places in the turn after the megaphone, which comes in turn `warned`.
fn one_shelter_storm(stayer: Household, warned: Size) -> Storm {
  var union = small_union(), plans = [waits(warned) + [megaphone(1)]]
  union.places[3].capacity = 0
  var storm = Storm(union, [stayer, Household { ..family(1, 1), village: 1 }])
  _ = storm.add_volunteer(1)
  for _ in 0..8 { play_hour(edit storm, edit plans) }
  storm
}

test "a last chance gets the whole household in before the room is taken" {
  (residents, last) = each((1, 470), (2, 200), (4, 200))
  stayer = Household { ..family(0, 6), village: 1, residents }
  expect last_chance(stayer, one_shelter_storm(stayer, 20)).minute == last
}

test "where only the first turn works, or none does, every shelter is taken to have room" {
  (residents, warned, last, no_turn_works) =
    each((2, 1, 10, false), (2, 0, 470, true), (5, 20, 470, true))
  stayer = Household { ..family(0, 6), village: 1, residents }
  chance = last_chance(stayer, one_shelter_storm(stayer, warned))
  expect chance.minute == last and chance.no_turn_works == no_turn_works
}

test "floods still count where every shelter is taken to have room" {
  stayer = Household { ..family(0, 6), residents: 5 }
  expect last_chance(stayer, one_shelter_storm(stayer, 0)).minute == 110
}

test "where no turn works, the household is taken to have heard no directions" {
  // The Madrasa is 30 minutes from Market, and the School is 10. The School is too small.
  (capacity, last) = each((4, 470), (5, 450))
  stayer = Household { ..family(0, 6), village: 1, residents: 5 }
  var union = small_union(), plans: List<List<Stop>> = [[megaphone(1, 3)]]
  union.places[3].capacity = u16(capacity)
  var storm = Storm(union, [stayer])
  _ = storm.add_volunteer(1)
  for _ in 0..8 { play_hour(edit storm, edit plans) }
  expect last_chance(stayer, storm).minute == last
}

test "directions in an hour's last turn don't tell a household that's leaving of the next's floods" {
  // Unless it's told of the school lane, it turns back at Market, too late for the embankment.
  var union = small_union()
  for edit path in union.paths {
    path.floods_in = if path.id == 1 { some(8) } else { none }
  }

  (left_at, shelters): (Minute, List<PlaceId>) = each((420, [3]), (430, [2, 3]))
  expect would_have_reached(family(0, 1), Storm(union, []), left_at) == shelters
}

test "nor does a megaphone in that turn tell one that's arriving" {
  // Unless it's told of the embankment, it turns back at Market, and so misses the Madrasa too.
  var union = small_union()
  union.paths[0].floods_in = none
  union.paths[1].floods_in = 7
  union.paths[3].floods_in = 8
  (start, reached): (Minute, PlaceId?) = each((400, none), (410, some(3)))
  call = Event { minute: start + 10, what: :megaphone(0, 1), shelter: some(2) }
  given = [call].group_by(event => event.minute)
  conditions = Conditions { ..with_room_and_no_directions(), given }
  expect shelter_reached(family(0, 1), union, conditions, start, none) == reached
}

// The rest checks the debrief by sending each household out alone, moved by the storm's own code,
// while the shelters fill as they really did. `ends` has everyone's whereabouts as each turn ended.
data History { storm: Storm, ends: List<Census> }

// Invented shelters seldom fill, so in most of these storms they're smaller.
fn random_history(seed: u32) -> History {
  var rng = random.new(seed), scenario = invent.scenario(seed, 3)
  largest = [6, 12, 24, 48][rng.below(4)]
  for edit place in scenario.union.places {
    if place.is_shelter() { place.capacity = u16(rng.between(1, largest)) }
  }

  var storm = Storm(scenario.union, scenario.households)
  var plans = List<List<Stop>>(), ends = List<Census>()
  for _ in 0..rng.between(1, 6) {
    _ = storm.add_volunteer(scenario.office)
    plans.push(random_storms.random_round(edit rng, storm))
  }

  random_storms.add_criers(edit rng, edit storm, edit plans)
  while not storm.census.is_over() {
    storm.play_turn(edit plans)
    ends.push(storm.census)
  }

  History { storm, ends }
}

// The household, by itself and with an escort at its door, as the turn at `minute` begins.
fn alone(household: Household, union: Union, minute: Int) -> Census {
  willing = Household { ..household, id: 0, doubt: 1, livestock: :no_animals, relatives: none }
  var census = Census(union, [willing])
  census.begin_escort(census.add_volunteer(household.village), 0)
  while census.minute < minute { census.end_turn() }
  census
}

// Returns the shelter that lets it in. It has `heard` some directions at home, and `calls` has the
// megaphones that it may pass.
fn History.send_out(
  self,
  household: Household,
  start: Int,
  heard: [Event],
  calls: [Event],
  is_room_assumed: Bool,
) -> PlaceId? {
  union = @storm.census.union
  var census = alone(household, union, start)
  var log = [Event { minute: 0, what: :warned(0, 0) }] + heard
  for real in @ends[start / 10..] {
    journeys.set_out(edit census, edit log)
    if census.party(0).whereabouts is :home or journeys.is_stranded(log, 0) { return none }
    log += calls.filter(call => call.minute == census.minute)
    census.walk()
    if census.party(0).standing_at() is some(here) and union.place(here).is_shelter() {
      has_room = real.occupancy(here) + household.residents <= union.place(here).capacity
      if has_room or is_room_assumed { return here }
      log.push(Event { minute: census.minute, what: :turned_away(0, here) })
    }

    directions.give(census, edit log)
    census.end_turn()
  }

  none
}

// What's taken to be different from the real storm.
type Supposing = as_it_was | no_directions | room_and_no_directions

fn History.gets_in(self, household: Household, start: Int, supposing: Supposing) -> Bool {
  if supposing is not :as_it_was {
    return @send_out(household, start, [], [], supposing is :room_and_no_directions) is not none
  }

  heard = @storm.log.filter_map(event => match event.what {
    :directed(id, shelter) if id == household.id and event.minute < start =>
      some(Event { minute: event.minute, what: :directed(0, shelter) })
    else => none
  })

  calls = @storm.log.filter(event => event.what is :megaphone(_, _))
  @send_out(household, start, heard, calls, false) is not none
}

fn History.last_way_in(self, household: Household, supposing: Supposing) -> Int? {
  for turn in reverse 1..48 {
    if @gets_in(household, turn * 10, supposing) { return turn * 10 }
  }

  none
}

fn minute_of(time: Time) -> Int { (time.hour - 1) * 60 + time.minute }

test "a last chance is the last turn that gets a household in, unless the debrief says none does" (
  seed: u32,
) {
  history = random_history(seed)
  for told in debrief.debrief(samples.exercise_of(history.storm)).stayed {
    household = history.storm.census.party(told.household.id).household
    shown = minute_of(told.last_chance)
    latest = history.last_way_in(household, :as_it_was)
    if told.no_turn_works {
      expect latest is none and history.last_way_in(household, :room_and_no_directions) == shown
    } else {
      expect latest == shown
    }
  }
}

test "the debrief shows a last chance without directions just where they cost the household time" (
  seed: u32,
) {
  history = random_history(seed)
  for told in debrief.debrief(samples.exercise_of(history.storm)).stayed {
    household = history.storm.census.party(told.household.id).household
    shown = told.last_chance_without_directions.map(time => minute_of(time))
    real = history.last_way_in(household, :as_it_was)
    undirected = history.last_way_in(household, :no_directions)
    did_cost = undirected is some(later) and (real is none or (real is some(last) and last < later))
    expect shown == if did_cost { undirected } else { none }
  }
}

test "a household on a path would have reached just the shelters that the debrief lists" (
  seed: u32,
) {
  history = random_history(seed)
  for told in debrief.debrief(samples.exercise_of(history.storm)).on_path {
    household = history.storm.census.party(told.household.id).household
    start = (history.ends.find_where(end => end.party(household.id).whereabouts is not :home)
        else panic("it left"))
      * 10
    expect told.would_have_reached == [6, 7, 8].map(id => PlaceId(id)).filter(shelter => {
      at_door = Event { minute: start - 10, what: :directed(0, shelter) }
      history.send_out(household, start, [at_door], [], is_room_assumed: false) == shelter
    })
  }
}

test "a lesson names the flags that fly in the turn in which its warning would come" (seed: u32) {
  for told in debrief.debrief(samples.exercise_of(random_history(seed).storm)).stayed {
    given = minute_of(told.last_chance) - 10
    flags = if given < 120 {
      "at 1 flag"
    } else if given < 300 {
      "at 2 flags"
    } else {
      "at 3 flags"
    }

    for lesson in told.would_have_left_with {
      is_warning = lesson.remedies.any(remedy => remedy is :megaphone | :warning_visit)
      expect lesson.text.contains(flags) == is_warning
    }
  }
}
