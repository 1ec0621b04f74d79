// These tests break each rule in `State.rules` on purpose. The routes never do, so nothing else
// would notice if a rule were weakened or removed.

// Returns whether the rules let `user_id` make this edit, starting from a State in which Ann trains
// one exercise.
fn is_allowed(user_id: Str, make_edit: fn(edit State)) -> Bool {
  var before = State {}
  add_exercise(edit before, "ann", "0")
  var after = copy before, tx = saved_state.fake_tx(user_id, Moment.epoch())
  make_edit(edit after)
  saved_state.run_rules(before, after, edit tx)
  tx.broken_rule is none
}

fn add_exercise(edit state: State, trainer: Str, id: Str) {
  state.save(id, Exercise("Drill", trainer, 1, 3))
}

test "only its trainer creates or deletes an exercise, and keeps it" {
  expect is_allowed("ann", state => state.exercises.remove("0"))
  expect not is_allowed("bo", state => state.exercises.remove("0"))
  expect not is_allowed("bo", state => add_exercise(edit state, "ann", "1"))
  expect not is_allowed("bo", state => add_exercise(edit state, "bo", "0"))
}

test "a trainer has at most 100 exercises" {
  expect is_allowed("ann", state => for i in 1..100 { add_exercise(edit state, "ann", "{i}") })
  expect not is_allowed("ann", state => for i in 1..101 { add_exercise(edit state, "ann", "{i}") })
}

test "a removed member's exercises are deleted, and nobody else's are" {
  var state = State {}, tx = saved_state.fake_tx("ann", Moment.epoch())
  for trainer in ["ann", "bo"] { add_exercise(edit state, trainer, trainer) }
  state.remove_member(edit tx, "ann")
  expect state.exercises.all().keys() == ["bo"]
}
