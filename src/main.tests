// These tests run the real server on a simulated network, disk and clock.
import json
import server/access_test { Customer }
import server/request_search
import server/scenarios { TestClient, anonymous, as_user, day, kill, start, wait }
import server/two_worlds

fn with_server(scenario: fn()) { scenarios.run(main, scenario) }

fn sign_up(name: Str) -> TestClient {
  as_user(name).with_login(anonymous().post("/join", "name={name}&password={name}+password", :form))
}

fn log_in(name: Str) -> TestClient {
  as_user(name)
    .with_login(anonymous().post("/login", "name={name}&password={name}+password", :form))
}

test "an exercise is created once for each idempotency key, even across a crash" with scenarios {
  with_server(() => {
    ann = sign_up("ann").with_header("idempotency-key", "k")
    id = ann.post("/exercises", `{"title":"Drill"}`).text_at("id")
    kill()
    start([])
    expect ann.post("/exercises", `{"title":"Drill"}`).text_at("id") == id
  })
}

fn new_exercise(trainer: TestClient, title: Str = "Drill") -> Text {
  body = json.object().put("title", title).put("seed", 1).put("households_per_village", 3)
  "/exercises/{trainer.post("/exercises", body.finish()).text_at("id")}"
}

test "a trainer creates an exercise, looks at its union and deletes it" with scenarios {
  with_server(() => {
    ann = sign_up("ann")
    exercise = new_exercise(ann)
    expect ann.get("/exercises").text_at("exercises.0.title") == "Drill"

    board = ann.get(exercise)
    expect board.int_at("hour") == 1 and board.int_at("households.size") == 18
    sizes = List.filled_by(18, i => board.int_at("households.{i}.residents"))
    expect board.int_at("residents.at_home") == sizes.sum()
    expect board.text_at("households.0.position.is") == "at_home"
    expect not ["seed", "doubt", "trusts", "floods_in"].any(secret => board.contains(secret))

    expect ann.delete(exercise).status() == 204
    expect ann.get(exercise).status() == 404
  })
}

// Creates one team. The next tests find each route by themselves.
fn set_up_team(name: Str) -> Customer {
  (trainer, spare) = (sign_up(name), log_in(name))
  Customer { people: [trainer], leavers: [(spare, spare.new_request("POST", "/logout", ""))] }
}

test "each route keeps teams apart" with scenarios {
  set_time_limit(5m)
  access_test.run(with_server, set_up_team)
}

// This fails if a generated request breaks a rule in state.stet, causes a panic or gets a 500.
test "no sequence of requests breaks a rule" (seed: request_search.Seed) with scenarios {
  request_search.run(with_server, seed, set_up_team)
}

// Generated logins run into the throttle, and the simulation's random numbers drift apart during
// that wait, so the two worlds issue different tokens. So the scene sends the logins itself.
test "nobody else can tell that Ann has an exercise" with scenarios {
  two_worlds.run(
    with_server,
    worlds => {
      (ann, bo) = (sign_up("ann"), sign_up("bo"))
      _ = worlds.secretly(
        owner: ann,
        outsiders: [bo, anonymous()],
        () => ann.post("/exercises", `{"title":"Secret"}`),
      )
      expect bo.post("/login", "name=ann&password=a+wrong+guess", :form).status() == 401
      expect bo.post("/login", "name=bo&password=bo+password", :form).status() == 200
    },
    except: ["POST /login"],
  )
}

test "an old session needs the password to delete the account" with scenarios {
  with_server(() => {
    ann = sign_up("ann")
    wait(day)
    expect ann.delete("/me").status() == 403
    expect ann.call("DELETE", "/me", `{"password":"ann password"}`).status() == 204
  })
}
