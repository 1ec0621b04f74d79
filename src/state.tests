// These tests break each rule in `State.rules` on purpose. The routes never do, so nothing else
// would notice if a rule were weakened or removed.
import ./exercise { Seat }
import ./invent { Scenario }
import ./samples { megaphone }
import ./storm { Storm }

// Returns whether the rules let `user_id` make this edit to `before`, when the clock says `now`.
fn is_allowed(
  user_id: Str,
  before: State = drill_with(["bo", "cy"]),
  now: Moment = Moment.epoch(),
  make_edit: fn(edit State),
) -> Bool {
  var after = copy before, tx = saved_state.fake_tx(user_id, now)
  make_edit(edit after)
  saved_state.run_rules(before, after, edit tx)
  tx.broken_rule is none
}

// The same, for an edit to Ann's exercise.
fn may_change(
  user_id: Str,
  before: State = drill_with(["bo", "cy"]),
  now: Moment = Moment.epoch(),
  make_edit: fn(edit Exercise),
) -> Bool {
  is_allowed(user_id, before, now, state => change(edit state, make_edit))
}

// Returns whether Ann may make this edit as she plays the first hour.
fn may_play_and(make_edit: fn(edit Exercise)) -> Bool {
  may_change("ann", exercise => {
    exercise.play_hour(Moment.epoch())
    make_edit(edit exercise)
  })
}

// Returns whether Ann may swap her storm for one that's made from an edited copy of its scenario.
fn may_reinvent(make_edit: fn(edit Scenario)) -> Bool {
  var scenario = invent.scenario(1, 3)
  make_edit(edit scenario)
  var storm = Storm(scenario.union, scenario.households)
  for _ in 0..2 { _ = storm.add_volunteer(scenario.office) }
  may_change("ann", exercise => exercise.storm = storm)
}

// Ann trains one daily exercise, whose id is "0".
fn drill_with(volunteers: [Str]) -> State {
  var state = State {}
  add_exercise(edit state, "ann", "0", volunteers)
  state
}

fn add_exercise(edit state: State, trainer: Str, id: Str, volunteers: [Str] = []) {
  var exercise = Exercise("Drill", trainer, "code", 1, 3)
  for member in volunteers { seat(edit exercise, member) }
  state.save(id, exercise)
}

fn seat(edit exercise: Exercise, member: Str) {
  _ = exercise.enroll(member, member) catch _ { panic("there's a seat") }
}

fn change(edit state: State, make_edit: fn(edit Exercise)) {
  var exercise = access.invited_exercise(state, "0", "code") catch _ { panic("it was saved") }
  make_edit(edit exercise)
  state.save("0", exercise)
}

// Creating and deleting an exercise.

test "only its trainer creates or deletes an exercise, and keeps it" {
  expect is_allowed("ann", state => state.exercises.remove("0"))
  expect not is_allowed("bo", state => state.exercises.remove("0"))
  expect not is_allowed("bo", state => add_exercise(edit state, "ann", "1"))
  expect not is_allowed("bo", state => add_exercise(edit state, "bo", "0"))
}

test "an exercise never names a trainer other than its row's owner" {
  var exercise = Exercise("Drill", "bo", "code", 1, 3)
  expect not is_allowed("ann", state => state.exercises.put("1", Private("ann", exercise)))
  for member in ["bo", "cy"] { seat(edit exercise, member) }
  expect not is_allowed("ann", state => state.exercises.put("0", Private("ann", exercise)))
}

test "a new exercise has no hours played, and nobody enrolled" {
  expect not is_allowed("ann", state => add_exercise(edit state, "ann", "1", ["bo"]))

  var played = Exercise("Drill", "ann", "code", 1, 3, :workshop), scheduled = copy played
  expect is_allowed("ann", state => state.save("1", played))
  played.play_hour(Moment.epoch())
  scheduled.next_hour_at = Moment.epoch()
  expect not is_allowed("ann", state => state.save("1", played))
  expect not is_allowed("ann", state => state.save("1", scheduled))
}

test "a removed member's exercises and seats go, and nobody else's do" {
  var state = State {}, tx = saved_state.fake_tx("ann", Moment.epoch())
  add_exercise(edit state, "ann", "hers", ["ann", "bo"])
  add_exercise(edit state, "bo", "his", ["ann", "cy"])
  state.remove_member(edit tx, "ann")
  expect state.exercises.all().keys() == ["his"]
  expect state.exercises.count_by(it => it.team, "ann") == 0
  expect state.exercises.count_by(it => it.team, "cy") == 1
}

// What never changes.

test "not even the trainer changes the floods, the households or where volunteers stand" {
  expect may_reinvent(_ => {})
  expect not may_reinvent(scenario => scenario.union.paths[0].floods_in = 1)
  expect not may_reinvent(scenario => scenario.union.places[6].capacity += 1)
  expect not may_reinvent(scenario => scenario.households[0].name = "Someone else")
  expect not may_reinvent(scenario => scenario.office = 0)
  expect not may_change("ann", exercise => { _ = exercise.storm.add_volunteer(0) })
  expect not may_change("ann", exercise => exercise.seed = 2)
  expect not may_change("ann", exercise => exercise.office = 0)
}

test "a household can't be changed under cover of playing an hour" {
  var scenario = invent.scenario(1, 3)
  scenario.households[0].name = "Someone else"
  var storm = Storm(scenario.union, scenario.households)
  for _ in 0..2 { _ = storm.add_volunteer(scenario.office) }
  expect not may_play_and(exercise => {
    exercise.storm = storm
    exercise.next_hour_at = none
    exercise.play_hour(Moment.epoch())
  })
}

test "an hour adds no event to the one before it" {
  var quiet = Exercise("Drill", "ann", "code", 1, 3, :workshop)
  seat(edit quiet, "bo")
  var loud = copy quiet
  loud.plan(0, [megaphone(4)])
  quiet.play_hour(Moment.epoch())
  for _ in 0..2 { loud.play_hour(Moment.epoch()) }
  expect not changes.keeps_the_past(quiet, loud)
}

test "nobody changes the pace, and only the trainer changes the code" {
  user = each("ann", "bo", "")
  expect not may_change(user, exercise => exercise.pace = :workshop)
  expect not may_change(user, exercise => exercise.next_hour_at = Moment.epoch())
  expect may_change(user, exercise => exercise.code = "another") == (user == "ann")
}

// When an hour is played, and by whom.

test "only the trainer plays the first hour, one at a time, and none is taken back" {
  expect may_change("ann", exercise => exercise.play_hour(Moment.epoch()))
  expect not may_change("bo", exercise => exercise.play_hour(Moment.epoch()))
  expect not may_change("ann", exercise => for _ in 0..2 { exercise.play_hour(Moment.epoch()) })
  expect not may_change(
    "ann",
    exercise => exercise.storm = Exercise("Drill", "ann", "code", 2, 3).storm,
  )
}

test "playing a daily hour sets the next for a day later" {
  (delay, is_fair) = each((23h, false), (24h, true), (48h, false))
  expect may_play_and(exercise => exercise.next_hour_at = Moment.epoch() + delay) == is_fair
  expect not may_play_and(exercise => exercise.next_hour_at = none)
}

test "a daily hour that's near can't be played early, even by the trainer" {
  var before = drill_with([])
  change(edit before, exercise => exercise.play_hour(Moment.epoch()))

  (user, after_start, is_due) = each(("ann", 23h, false), ("", 23h, false), ("", 24h, true))
  now = Moment.epoch() + after_start
  expect may_change(user, before, now, exercise => exercise.play_hour(now)) == is_due
}

test "only the trainer plays an hour that's over 36 hours away, and the next is a day later" {
  var before = drill_with(["bo"])
  change(edit before, exercise => exercise.play_hour(Moment.epoch()))

  (user, away, delay) = (each("ann", "bo", ""), each(36h, 36h + 1ms), each(23h, 24h, 25h))
  now = Moment.epoch() + 24h - away
  may_play = may_change(user, before, now, exercise => {
    exercise.play_hour(now)
    exercise.next_hour_at = now + delay
  })

  expect may_play == (user == "ann" and away > 36h and delay == 24h)
}

// Seats.

test "nobody else plans a volunteer's round, and only the trainer can take their seat away" {
  user = each("ann", "bo", "cy", "")
  expect may_change(user, exercise => exercise.plan(0, [:wait])) == (user == "bo")
  expect may_change(user, exercise => exercise.vacate(0)) == (user == "bo" or user == "ann")
}

test "playing an hour is no way to plan someone's round, or to change the team" {
  expect not may_play_and(exercise => exercise.plan(0, [:wait]))
  expect not may_play_and(exercise => exercise.vacate(0))
  expect not may_play_and(exercise => exercise.seats.swap(0, 1))
  expect not may_play_and(exercise => seat(edit exercise, "dee"))
}

test "members enroll only themselves, and never in a seat that someone else has left" {
  user = each("ann", "dee")
  expect may_change(user, exercise => seat(edit exercise, "dee")) == (user == "dee")

  var vacated = Exercise("Drill", "ann", "code", 1, 3)
  seat(edit vacated, "bo")
  vacated.vacate(0)
  retaken = Exercise { ..vacated, seats: [Seat { member: user, name: user }] }
  expect not changes.keeps_others_seats(vacated, retaken, user)
}

test "a member who comes back gets their own seat, and no other" {
  var before = drill_with(["bo"])
  change(edit before, exercise => exercise.vacate(0))

  is_remembered = each(true, false)
  may_come_back = may_change("bo", before: before, exercise => {
    if not is_remembered { exercise.enrolled_as.clear() }
    seat(edit exercise, "bo")
  })

  expect may_come_back == is_remembered
}

test "nobody changes whose seat is whose" {
  user = each("ann", "bo", "dee")
  expect not may_change(user, exercise => exercise.enrolled_as.clear())
  expect not may_change(user, exercise => exercise.enrolled_as[user] = 1)
}

test "in an old save, whoever leaves is remembered in their own seat, and never takes a second" {
  var old_save = drill_with(["bo", "cy"])
  change(edit old_save, exercise => exercise.enrolled_as.clear())

  expect may_change("bo", before: old_save, exercise => exercise.vacate(0))
  expect not may_change("bo", before: old_save, exercise => exercise.seats[0] = none)
  expect not may_change("bo", before: old_save, exercise => exercise.enrolled_as["bo"] = 1)
  expect not may_change("bo", before: old_save, exercise => exercise.enrolled_as["dee"] = 0)
  expect not may_change("bo", before: old_save, exercise => {
    exercise.enrolled_as["bo"] = exercise.storm.add_volunteer(exercise.office)
    exercise.seats.push(Seat { member: "bo", name: "bo" })
  })
}

// The limit on a member's exercises.

test "a member is in at most 200 exercises" {
  expect is_allowed("ann", state => for i in 1..200 { add_exercise(edit state, "ann", "{i}") })
  expect not is_allowed("ann", state => for i in 1..201 { add_exercise(edit state, "ann", "{i}") })
}

test "the exercises that a member volunteers in count toward their 200" {
  (joined, has_room) = each((199, true), (200, false))
  var before = drill_with([])
  for i in 1..=joined { add_exercise(edit before, "cy", "{i}", ["bo"]) }

  expect may_change("bo", before: before, exercise => seat(edit exercise, "bo")) == has_room
}
