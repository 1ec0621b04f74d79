// These tests find each route by themselves, so they cover a new one too.
import json
import server/access_test { Customer }
import server/request_search
import server/scenarios
import ../main { with_server }
import ./steps { enroll, new_exercise, plan, play, played_out, sign_up }

// Creates one team, with an exercise that's under way and one that's finished.
fn set_up_team(name: Str) -> Customer {
  (trainer, volunteer, spare) = (sign_up(name), sign_up("{name}1"), sign_up("{name}2"))
  exercise = new_exercise(trainer, name, "daily")
  for member in [volunteer, spare] { expect enroll(trainer, exercise, member).status() == 201 }

  board = trainer.get(exercise)
  farm = List
      .filled_by(18, i => i)
      .find_where(i => board.text_at("households.{i}.livestock") == "cattle")
    else panic("someone keeps cattle")
  stops = `{"do":"megaphone","place":4},{"do":"megaphone","place":4,"shelter":8},`
    + json.object().put("do", "visit").put("household", farm).put("about", "livestock").finish()
  expect plan(volunteer, exercise, 1, stops).status() == 204
  expect play(trainer, exercise, 1).status() == 200
  expect plan(volunteer, exercise, 2, stops).status() == 204

  finished = new_exercise(trainer, name)
  expect enroll(trainer, finished, volunteer).status() == 201
  expect played_out(trainer, finished).status() == 200
  Customer {
    people: [trainer, volunteer],
    leavers: [(spare, trainer.new_request("DELETE", "{exercise}/volunteers/1", ""))],
  }
}

test "each route keeps teams apart" with scenarios {
  set_time_limit(5m)

  // Whoever has an exercise's code may join it.
  joining = "POST /exercises/:id/volunteers"
  access_test.run(with_server, set_up_team, [
    :shared_input(joining, "code"),
    :grants_access(joining),
  ])
}

// This fails if a generated request breaks a rule in state.stet, causes a panic or gets a 500.
test "no sequence of requests breaks a rule" (seed: request_search.Seed) with scenarios {
  set_time_limit(5m)
  request_search.run(with_server, seed, set_up_team)
}
