// These tests break each rule in `State.rules` on purpose. The routes never do, so nothing else
// would notice if a rule were weakened or removed.

// Returns whether the rules let `user_id` make this edit, starting from a State in which Ann trains
// one exercise, with Bo and Cy as its volunteers.
fn is_allowed(user_id: Str, make_edit: fn(edit State)) -> Bool {
  var before = State {}
  add_exercise(edit before, "ann", "0", ["bo", "cy"])
  var after = copy before, tx = saved_state.fake_tx(user_id, Moment.epoch())
  make_edit(edit after)
  saved_state.run_rules(before, after, edit tx)
  tx.broken_rule is none
}

fn add_exercise(edit state: State, trainer: Str, id: Str, volunteers: [Str] = []) {
  var exercise = Exercise("Drill", trainer, "code", 1, 3)
  for member in volunteers {
    _ = exercise.enroll(member, member) catch _ { panic("there's a seat") }
  }

  state.save(id, exercise)
}

test "only its trainer creates or deletes an exercise, and keeps it" {
  expect is_allowed("ann", state => state.exercises.remove("0"))
  expect not is_allowed("bo", state => state.exercises.remove("0"))
  expect not is_allowed("bo", state => add_exercise(edit state, "ann", "1"))
  expect not is_allowed("bo", state => add_exercise(edit state, "bo", "0"))
}

fn change(edit state: State, make_edit: fn(edit Exercise)) {
  var exercise = access.invited_exercise(state, "0", "code") catch _ { panic("it was saved") }
  make_edit(edit exercise)
  state.save("0", exercise)
}

fn may_change(user_id: Str, make_edit: fn(edit Exercise)) -> Bool {
  is_allowed(user_id, state => change(edit state, make_edit))
}

test "nobody else plans a volunteer's round, and only the trainer can take their seat away" {
  user = each("ann", "bo", "cy", "")
  expect may_change(user, exercise => exercise.plan(0, [:wait])) == (user == "bo")
  expect may_change(user, exercise => exercise.vacate(0)) == (user == "bo" or user == "ann")
}

test "only the trainer plays the first hour, one at a time, and none is taken back" {
  expect may_change("ann", exercise => exercise.play_hour(Moment.epoch()))
  expect not may_change("bo", exercise => exercise.play_hour(Moment.epoch()))
  expect not may_change("ann", exercise => for _ in 0..2 { exercise.play_hour(Moment.epoch()) })
  expect not may_change(
    "ann",
    exercise => exercise.storm = Exercise("Drill", "ann", "code", 2, 3).storm,
  )
}

test "a daily hour can't be played early, even by the trainer" {
  var before = State {}
  add_exercise(edit before, "ann", "0")
  change(edit before, exercise => exercise.play_hour(Moment.epoch()))

  (user, after_start, is_due) = each(("ann", 23h, false), ("", 23h, false), ("", 24h, true))
  var after = copy before, tx = saved_state.fake_tx(user, Moment.epoch() + after_start)
  change(edit after, exercise => exercise.play_hour(Moment.epoch() + after_start))
  saved_state.run_rules(before, after, edit tx)
  expect (tx.broken_rule is none) == is_due
}

test "a member is in at most 200 exercises" {
  expect is_allowed("ann", state => for i in 1..200 { add_exercise(edit state, "ann", "{i}") })
  expect not is_allowed("ann", state => for i in 1..201 { add_exercise(edit state, "ann", "{i}") })
  expect not is_allowed(
    "cy",
    state => for i in 1..201 { add_exercise(edit state, "cy", "{i}", ["ann"]) },
  )
}

test "a removed member's exercises and seats go, and nobody else's do" {
  var state = State {}, tx = saved_state.fake_tx("ann", Moment.epoch())
  add_exercise(edit state, "ann", "hers", ["ann", "bo"])
  add_exercise(edit state, "bo", "his", ["ann", "cy"])
  state.remove_member(edit tx, "ann")
  expect state.exercises.all().keys() == ["his"]
  expect state.exercises.count_by(it => it.team, "ann") == 0
  expect state.exercises.count_by(it => it.team, "cy") == 1
}
