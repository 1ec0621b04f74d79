// These tests run the real server on a simulated network, disk and clock.
import json
import random
import tasks
import time
import server/access_test { Customer }
import server/request_search
import server/scenarios {
  Reply, TestClient, anonymous, as_user, checkpoint, day, kill, move_clock, start, wait,
}
import server/two_worlds
import server/verbs { Verbs }
import ./exercise { Exercise }
import ./household { HouseholdId }
import ./invent
import ./storm { Storm }

fn with_server(scenario: fn()) { scenarios.run(main, scenario) }

fn sign_up(name: Str) -> TestClient {
  as_user(name).with_login(anonymous().post("/join", "name={name}&password={name}+password", :form))
}

test "an exercise is created once for each idempotency key, even across a crash" with scenarios {
  with_server(() => {
    ann = sign_up("ann").with_header("idempotency-key", "k")
    id = ann.post("/exercises", `{"title":"Drill"}`).text_at("id")
    kill()
    start([])
    expect ann.post("/exercises", `{"title":"Drill"}`).text_at("id") == id
  })
}

fn new_exercise(
  trainer: TestClient,
  title: Str = "Drill",
  pace: Str = "workshop",
  seed: Int = 1,
) -> Text {
  body = json.object()
    .put("title", title)
    .put("pace", pace)
    .put("seed", seed)
    .put("households_per_village", 3)
  "/exercises/{trainer.post("/exercises", body.finish()).text_at("id")}"
}

test "a trainer creates an exercise, looks at its union and deletes it" with scenarios {
  with_server(() => {
    ann = sign_up("ann")
    exercise = new_exercise(ann)
    expect ann.get("/exercises").text_at("exercises.0.title") == "Drill"

    board = ann.get(exercise)
    expect board.int_at("hour") == 1 and board.int_at("households.size") == 18
    sizes = List.filled_by(18, i => board.int_at("households.{i}.residents"))
    expect board.int_at("residents.at_home") == sizes.sum()
    expect board.text_at("households.0.position.is") == "at_home"
    expect not ["seed", "doubt", "trusts", "floods_in"].any(secret => board.contains(secret))

    expect ann.delete(exercise).status() == 204
    expect ann.get(exercise).status() == 404
  })
}

fn invitation(trainer: TestClient, exercise: Str) -> Text {
  trainer.get("{exercise}/invitation").body
}

fn enroll(trainer: TestClient, exercise: Str, volunteer: TestClient) -> Reply {
  volunteer.post("{exercise}/volunteers", invitation(trainer, exercise))
}

test "a volunteer joins with the trainer's code, and can then see the exercise" with scenarios {
  with_server(() => {
    (ann, bo) = (sign_up("ann"), sign_up("bo"))
    exercise = new_exercise(ann)
    expect bo.post("{exercise}/volunteers", `{"code":""}`).status() == 404
    expect bo.post("{exercise}/volunteers", invitation(bo, new_exercise(bo))).status() == 404
    expect bo.get(exercise).status() == 404

    expect enroll(ann, exercise, bo).int_at("id") == 0
    expect enroll(ann, exercise, bo).text_at("error") == "already_enrolled"
    expect bo.get("/exercises").int_at("exercises.size") == 2
    expect bo.get(exercise).json_at("volunteers.0.position") == `{"is":"at","place":4}`
    expect bo.get("{exercise}/invitation").status() == 403 and bo.delete(exercise).status() == 403
  })
}

test "a volunteer can leave, be removed or close their account" with scenarios {
  with_server(() => {
    (ann, bo, cy, dee) = (sign_up("ann"), sign_up("bo"), sign_up("cy"), sign_up("dee"))
    exercise = new_exercise(ann)
    for volunteer in [bo, cy, dee] { expect enroll(ann, exercise, volunteer).status() == 201 }
    old_code = invitation(ann, exercise)
    expect bo.delete("{exercise}/volunteers/1").status() == 403
    expect bo.delete("{exercise}/volunteers/0").status() == 204
    expect ann.delete("{exercise}/volunteers/1").status() == 204
    expect ann.delete("{exercise}/volunteers/3").status() == 404
    expect dee.delete("{exercise}/volunteers/1").status() == 403
    expect bo.get(exercise).status() == 404 and cy.get(exercise).status() == 404
    expect cy.post("{exercise}/volunteers", old_code).status() == 404

    expect ann.get(exercise).contains(`"dee"`)
    expect dee.delete("/me").status() == 204
    wait(1m)
    expect not ann.get(exercise).contains(`"dee"`)
  })
}

test "one volunteer can't fill the team by leaving and coming back" with scenarios {
  with_server(() => {
    (ann, bo, cy) = (sign_up("ann"), sign_up("bo"), sign_up("cy"))
    exercise = new_exercise(ann)
    code = invitation(ann, exercise)
    for _ in 0..50 {
      id = bo.post("{exercise}/volunteers", code).int_at("id")
      expect bo.delete("{exercise}/volunteers/{id}").status() == 204
    }

    expect enroll(ann, exercise, cy).status() == 201
  })
}

test "a volunteer can't dodge being removed by leaving first" with scenarios {
  with_server(() => {
    (ann, bo, exercise) = small_team()
    code = invitation(ann, exercise)
    expect bo.delete("{exercise}/volunteers/0").status() == 204
    _ = ann.delete("{exercise}/volunteers/0")
    expect bo.post("{exercise}/volunteers", code).status() == 404
  })
}

type Move = leave | come_back | be_removed | make_a_new_account

test "whatever a volunteer has done, removing them shuts them out until they're invited again"
    with scenarios {
  moves = [each(Move.all), each(Move.all)]
  with_server(() => {
    (ann, first, exercise) = small_team()
    var bo = first, seat = 0, codes: List<Text> = [invitation(ann, exercise)]
    for move in moves {
      match move {
        :leave => _ = bo.delete("{exercise}/volunteers/{seat}")
        :be_removed => _ = ann.delete("{exercise}/volunteers/{seat}")
        :come_back => {
          joined = enroll(ann, exercise, bo)
          if joined.status() == 201 { seat = joined.int_at("id") }
        }
        :make_a_new_account => {
          expect bo.delete("/me").status() == 204
          wait(1m)
          bo = sign_up("bo{codes.size}")
        }
      }

      codes.push(invitation(ann, exercise))
    }

    expect ann.delete("{exercise}/volunteers/{seat}").status() == 204
    for code in codes {
      expect bo.post("{exercise}/volunteers", code).status() == 404
    }

    expect bo.get(exercise).status() == 404
    expect enroll(ann, exercise, bo).status() == 201
  })
}

fn plan(volunteer: TestClient, exercise: Str, hour: Int, stops: Str) -> Reply {
  volunteer.put("{exercise}/hours/{hour}/round", `{"stops":[` + stops + "]}")
}

fn play(trainer: TestClient, exercise: Str, hour: Int) -> Reply {
  trainer.post("{exercise}/hours/{hour}/play", "")
}

// Ann trains, and Bo is her volunteer.
fn small_team(pace: Str = "workshop", seed: Int = 1) -> (TestClient, TestClient, Text) {
  (ann, bo) = (sign_up("ann"), sign_up("bo"))
  exercise = new_exercise(ann, pace: pace, seed: seed)
  expect enroll(ann, exercise, bo).status() == 201
  (ann, bo, exercise)
}

test "a round is played with its hour, and what doesn't fit carries over" with scenarios {
  with_server(() => {
    (ann, bo, exercise) = small_team()
    stops = `{"do":"megaphone","place":0},{"do":"visit","household":0},{"do":"wait"}`
    expect plan(bo, exercise, 1, stops).status() == 204
    expect plan(ann, exercise, 1, stops).text_at("error") == "not_volunteer"
    expect play(bo, exercise, 1).text_at("error") == "not_trainer"
    report = play(ann, exercise, 1)
    expect report.text_at("events.0.text") == "bo calls the warning through Jelepara."

    kill()
    start([])
    board = bo.get(exercise)
    expect board.int_at("hour") == 2 and board.int_at("volunteers.0.position.place") == 0
    expect board.json_at("volunteers.0.round") == `[{"do":"wait"}]`
    expect bo.get("{exercise}/hours/1").body == report.body
    expect bo.get("{exercise}/hours/2").status() == 404
    expect plan(bo, exercise, 1, "").text_at("error") == "wrong_hour"
    expect plan(bo, exercise, 3, "").text_at("error") == "wrong_hour"

    for hour in 2..=8 { _ = play(ann, exercise, hour) }
    expect play(ann, exercise, 9).text_at("error") == "after_landfall"
    expect enroll(ann, exercise, ann).text_at("error") == "after_landfall"
  })
}

test "the debrief is the trainer's, once the storm is over" with scenarios {
  with_server(() => {
    (ann, bo, exercise) = small_team()
    for hour in 1..=8 {
      expect ann.get("{exercise}/debrief").text_at("error") == "before_landfall"
      expect play(ann, exercise, hour).status() == 200
    }

    expect bo.get("{exercise}/debrief").status() == 403
    debrief = ann.get("{exercise}/debrief")
    expect debrief.int_at("seed") == 1 and debrief.int_at("stayed.size") == 18
    expect debrief.text_at("stayed.0.reason") == "never_warned"
  })
}

test "a seed has up to 53 bits, and the debrief shows it exactly" with scenarios {
  with_server(() => {
    ann = sign_up("ann")
    for seed in ["0", "4294967296", "9007199254740991"] {
      created = ann.post("/exercises", `{"title":"Drill","pace":"workshop","seed":` + seed + "}")
      expect created.status() == 201
      expect played_out(ann, "/exercises/{created.text_at("id")}").json_at("seed") == seed
    }

    for seed in ["9007199254740992", "-1"] {
      refused = ann.post("/exercises", `{"title":"Drill","seed":` + seed + "}")
      expect refused.status() == 400 and refused.text_at("field") == "seed"
    }
  })
}

test "each of a random seed's 53 bits is drawn, and the seed gives the same exercise again"
    with scenarios {
  with_server(() => {
    ann = sign_up("ann")
    body = `{"title":"Drill","pace":"workshop","households_per_village":3}`
    var ever_set = 0, always_set = -1
    for number in 0..20 {
      exercise = "/exercises/{ann.post("/exercises", body).text_at("id")}"
      debrief = played_out(ann, exercise)
      seed = debrief.int_at("seed")
      ever_set |= seed
      always_set &= seed
      if number == 0 {
        again = new_exercise(ann, seed: seed)
        expect played_out(ann, again).body == debrief.body
        expect ann.get(again).json_at("households") == ann.get(exercise).json_at("households")
        for hour in 1..=8 {
          expect ann.get("{again}/hours/{hour}").body == ann.get("{exercise}/hours/{hour}").body
        }
      }
    }

    expect ever_set == (1 << 53) - 1 and always_set == 0
  })
}

test "each of a seed's 53 bits shapes the union" with scenarios {
  with_server(() => {
    ann = sign_up("ann")
    seeds = [3] + List.filled_by(53, bit => 3 ^ (1 << bit))
    unions = seeds.map(seed => ann.get(new_exercise(ann, seed: seed)).json_at("households"))
    expect Set.of(unions).size == seeds.size
  })
}

test "a round with a mistake is refused whole, and the stop is named" with scenarios {
  with_server(() => {
    (_, bo, exercise) = small_team()
    refused = plan(bo, exercise, 1, `{"do":"wait"},{"do":"visit","household":18}`)
    expect refused.text_at("error") == "no_such_household"
      and refused.text_at("field") == "stops[1]"
    expect plan(bo, exercise, 1, List.filled(31, `{"do":"wait"}`).join(",")).status() == 400
    expect bo.get(exercise).int_at("volunteers.0.round.size") == 0
  })
}

test "a round shows its stops' shelters, and stands when one with bad directions is refused"
    with scenarios {
  with_server(() => {
    (_, bo, exercise) = small_team(seed: 3)
    stops = `{"do":"megaphone","place":2,"shelter":7},{"do":"escort","household":14,"shelter":6},`
      + `{"do":"visit","household":0,"about":"warning","shelter":8},{"do":"megaphone","place":2}`
    expect plan(bo, exercise, 1, stops).status() == 204

    for (stop, code) in [
      (`{"do":"megaphone","place":2,"shelter":4}`, "not_a_shelter"),
      (`{"do":"megaphone","place":2,"shelter":9}`, "no_such_place"),
      (`{"do":"megaphone","place":2,"shelter":-1}`, "no_such_place"),
      (`{"do":"megaphone","place":6,"shelter":4}`, "not_a_village"),
    ] {
      refused = plan(bo, exercise, 1, `{"do":"wait"},` + stop)
      expect refused.status() == 400 and refused.text_at("error") == code
      expect refused.text_at("field") == "stops[1]"
    }

    expect plan(bo, exercise, 1, `{"do":"walk","place":2,"shelter":7}`).status() == 400
    expect plan(bo, exercise, 1, `{"do":"wait","shelter":7}`).status() == 400
    expect bo.get(exercise).json_at("volunteers.0.round") == "[{stops}]"
  })
}

test "directions outlast a crash, and show in the report and on the board" with scenarios {
  with_server(() => {
    (ann, bo, exercise) = small_team(seed: 3)
    expect plan(bo, exercise, 1, `{"do":"walk","place":2}`).status() == 204
    for hour in 1..=2 { expect play(ann, exercise, hour).status() == 200 }
    expect not bo.get(exercise).contains("directed_to")
    expect plan(bo, exercise, 3, `{"do":"megaphone","place":2,"shelter":7}`).status() == 204

    kill()
    start([])
    report = play(ann, exercise, 3)
    expect report.json_at("events.0")
      == `{"minute":0,"kind":"megaphone","shelter":7,"text":"bo calls the warning through `
        + `Keoratali. The directions are to Hatkhola Shelter."}`
    expect report.body.count(`"shelter":`) == 1

    kill()
    start([])
    expect bo.get("{exercise}/hours/3").body == report.body
    board = bo.get(exercise)
    expect board.json_at("households.6.position") == `{"is":"in_shelter","place":7}`
    expect board.int_at("households.8.directed_to") == 7
  })
}

test "the debrief lists the shelters that a stranded household would have reached" with scenarios {
  with_server(() => {
    (ann, bo, exercise) = small_team(seed: 40)
    debrief = played_out(ann, exercise, [
      (bo, 1, `{"do":"walk","place":0}`),
      (bo, 4, waits(4) + `{"do":"megaphone","place":0}`),
    ])

    expect debrief.json_at("on_path.0.would_have_reached") == "[7,8]"
    expect not debrief.contains("directed_to")
  })
}

// All day, Bo in Hatkhola and Cy in Uttar Para each send households to the other's shelter.
fn debrief_of_clashing_directions(seed: Int) -> Reply {
  (ann, bo, exercise) = small_team(seed: seed)
  cy = sign_up("cy")
  expect enroll(ann, exercise, cy).status() == 201
  hours = List.filled_by(8, at => at + 1)
  played_out(ann, exercise, hours.flat_map(hour => [
    (bo, hour, List.filled(6, `{"do":"megaphone","place":4,"shelter":8}`).join(",")),
    (cy, hour, List.filled(6, `{"do":"megaphone","place":5,"shelter":7}`).join(",")),
  ]))
}

test "the debrief says which households no turn would have saved" with scenarios {
  with_server(() => {
    debrief = debrief_of_clashing_directions(3)
    expect debrief.int_at("stayed.size") == 18
    expect debrief.json_at("stayed.12.last_chance") == `{"hour":8,"minute":50}`
    for id in 0..18 {
      expect debrief.json_at("stayed.{id}.no_turn_works") == "{9 <= id <= 14}"
    }
  })
}

test "the debrief shows how long a household would have had without the team's directions"
    with scenarios {
  with_server(() => {
    debrief = debrief_of_clashing_directions(3)
    expect debrief.text_at("stayed.17.reason") == "warned_too_late"
    expect debrief.json_at("stayed.17.last_chance") == `{"hour":1,"minute":20}`
    expect debrief.json_at("stayed.17.last_chance_without_directions") == `{"hour":8,"minute":50}`
    expect not debrief.json_at("stayed.15").contains("last_chance_without_directions")
  })
}

test "the board has a timetable for each volunteer, until landfall" with scenarios {
  with_server(() => {
    (ann, bo, exercise) = small_team(seed: 3)
    cy = sign_up("cy")
    expect enroll(ann, exercise, cy).status() == 201
    expect bo.get(exercise).json_at("volunteers.0.timetable") == "[]"

    stops = `{"do":"megaphone","place":2,"shelter":7},{"do":"escort","household":14},{"do":"wait"}`
    expect plan(bo, exercise, 1, stops).status() == 204
    expect plan(cy, exercise, 1, `{"do":"wait"}`).status() == 204
    kill()
    start([])
    board = ann.get(exercise)
    expect board.json_at("volunteers.0.round") == "[{stops}]"
    expect board.json_at("volunteers.0.timetable")
      == `[{"is":"due","hour":1,"minute":20},{"is":"due","hour":1,"minute":50},`
        + `{"is":"after_escort"}]`
    expect board.json_at("volunteers.1.timetable") == `[{"is":"due","hour":1,"minute":0}]`

    expect cy.delete("{exercise}/volunteers/1").status() == 204
    expect bo.get(exercise).json_at("volunteers.1.timetable") == "[]"

    for hour in 1..=7 { expect play(ann, exercise, hour).status() == 200 }
    stops_at_the_end = `{"do":"walk","place":1},` + waits(6) + `{"do":"wait"}`
    expect plan(bo, exercise, 8, stops_at_the_end).status() == 204
    last_board = bo.get(exercise)
    expect last_board.json_at("volunteers.0.timetable.0") == `{"is":"no_way"}`
    expect last_board.json_at("volunteers.0.timetable.7") == `{"is":"too_late"}`

    expect play(ann, exercise, 8).status() == 200
    expect bo.get(exercise).json_at("volunteers.0.round") == `[{"do":"wait"}]`
    expect not bo.get(exercise).contains("timetable")
  })
}

test "an hour is played once, and a round that races it is either played or refused"
    with scenarios {
  with_server(() => {
    (ann, bo, exercise) = small_team()
    replies = simulate(only: [], () => tasks.map_index(3, i => {
      if i == 0 { plan(bo, exercise, 1, `{"do":"walk","place":5}`) } else { play(ann, exercise, 1) }
    }))

    board = bo.get(exercise)
    expect board.int_at("hour") == 2 and replies[1..].count(reply => reply.status() == 409) == 1
    expect (replies[0].status(), board.int_at("volunteers.0.position.place")) is (204, 5) | (409, 4)
  })
}

test "volunteers who plan, join and leave at the same time lose none of each other's changes"
    with scenarios {
  with_server(() => {
    (ann, bo, exercise) = small_team()
    (cy, dee, eli) = (sign_up("cy"), sign_up("dee"), sign_up("eli"))
    for volunteer in [cy, dee] { expect enroll(ann, exercise, volunteer).status() == 201 }
    code = invitation(ann, exercise)
    replies = simulate(only: [], () => tasks.map_index(4, i => match i {
      0 => plan(bo, exercise, 1, `{"do":"wait"}`)
      1 => plan(cy, exercise, 1, `{"do":"walk","place":5}`)
      2 => dee.delete("{exercise}/volunteers/2")
      else => eli.post("{exercise}/volunteers", code)
    }))

    expect replies.map(reply => reply.status()) == [204, 204, 204, 201]
    board = eli.get(exercise)
    expect board.json_at("volunteers.0.round") == `[{"do":"wait"}]`
    expect board.json_at("volunteers.1.round") == `[{"do":"walk","place":5}]`
    expect board.text_at("volunteers.3.name") == "eli" and not board.contains(`"dee"`)
  })
}

test "once its trainer begins it, a daily exercise plays one hour each day" with scenarios {
  with_server(() => {
    (ann, bo, exercise) = small_team("daily")
    wait(48h)
    expect play(ann, exercise, 1).status() == 200
    expect play(ann, exercise, 2).text_at("error") == "plays_by_itself"
    expect plan(bo, exercise, 2, `{"do":"megaphone","place":4}`).status() == 204

    wait(23h + 59m)
    for hour in 2..=8 {
      expect bo.get(exercise).int_at("hour") == hour
      wait(day)
    }

    expect bo.get("{exercise}/hours/2").text_at("events.0.kind") == "megaphone"
    expect bo.get("{exercise}/hours/8").status() == 200
    expect not bo.get(exercise).contains("next_hour_at")
  })
}

test "days of outage cost the team no hours" with scenarios {
  with_server(() => {
    (ann, bo, exercise) = small_team("daily")
    expect play(ann, exercise, 1).status() == 200
    kill()
    wait(95h)
    start([])
    wait(24h)
    expect bo.get(exercise).int_at("hour") == 3
    wait(2h)
    expect bo.get(exercise).int_at("hour") == 4
  })
}

// An hour after Ann plays hour 1, the clock is ten days ahead for a minute, in which hour 2 plays.
fn team_after_a_wrong_clock() -> (TestClient, TestClient, Text) {
  (ann, bo, exercise) = small_team("daily")
  expect play(ann, exercise, 1).status() == 200
  wait(1h)
  move_clock(day * 10)
  wait(1m)
  move_clock(day * -10)
  expect bo.get(exercise).int_at("hour") == 3
  (ann, bo, exercise)
}

fn time_to_next_hour(member: TestClient, exercise: Str) -> Duration {
  due = time.parse(member.get(exercise).text_at("next_hour_at")) else panic("it's a time")
  due - Moment.from_ms(checkpoint().at)
}

test "the trainer can play an hour that a wrong clock has put off, and the next is a day later"
    with scenarios {
  with_server(() => {
    (ann, bo, exercise) = team_after_a_wrong_clock()
    refused = play(bo, exercise, 3)
    expect refused.status() == 403 and refused.text_at("error") == "not_trainer"
    expect play(ann, exercise, 4).text_at("error") == "wrong_hour"

    report = play(ann, exercise, 3)
    expect report.status() == 200 and report.body == bo.get("{exercise}/hours/3").body
    expect day - 1s < time_to_next_hour(bo, exercise) <= day
    too_soon = play(ann, exercise, 4)
    expect too_soon.status() == 409 and too_soon.text_at("error") == "plays_by_itself"

    wait(23h + 59m)
    expect bo.get(exercise).int_at("hour") == 4
    wait(2m)
    expect bo.get(exercise).int_at("hour") == 5
  })
}

test "an hour that a wrong clock has put off plays by itself, if the trainer waits" with scenarios {
  with_server(() => {
    (ann, bo, exercise) = team_after_a_wrong_clock()
    wait(time_to_next_hour(bo, exercise) - 36h)
    expect play(ann, exercise, 3).text_at("error") == "plays_by_itself"
    wait(35h + 59m)
    expect bo.get(exercise).int_at("hour") == 3
    wait(2m)
    expect bo.get(exercise).int_at("hour") == 4
  })
}

// This runs many times, with a crash, a power loss or a bad disk at each write in turn.
test "whatever fails, an acknowledged round is played, and its hour is played once" with scenarios {
  with_server(() => {
    (ann, bo, exercise) = small_team("daily")
    expect play(ann, exercise, 1).status() == 200
    wait(23h + 59m)
    planned = simulate(() => {
      reply = plan(bo, exercise, 2, `{"do":"walk","place":5}`)
      wait(2m)
      reply
    })

    wait(10m)
    board = bo.get(exercise)
    expect board.int_at("hour") == 3
    if planned.end is :status(204) { expect board.int_at("volunteers.0.position.place") == 5 }
  })
}

// Creates one team. The next tests find each route by themselves.
fn set_up_team(name: Str) -> Customer {
  (trainer, volunteer, spare) = (sign_up(name), sign_up("{name}1"), sign_up("{name}2"))
  exercise = new_exercise(trainer, name, "daily")
  for member in [volunteer, spare] { expect enroll(trainer, exercise, member).status() == 201 }

  board = trainer.get(exercise)
  farm = List
      .filled_by(18, i => i)
      .find_where(i => board.text_at("households.{i}.livestock") == "cattle")
    else panic("someone keeps cattle")
  stops = `{"do":"megaphone","place":4},{"do":"megaphone","place":4,"shelter":8},`
    + json.object().put("do", "visit").put("household", farm).put("about", "livestock").finish()
  expect plan(volunteer, exercise, 1, stops).status() == 204
  expect play(trainer, exercise, 1).status() == 200
  expect plan(volunteer, exercise, 2, stops).status() == 204

  finished = new_exercise(trainer, name)
  expect enroll(trainer, finished, volunteer).status() == 201
  expect played_out(trainer, finished).status() == 200
  Customer {
    people: [trainer, volunteer],
    leavers: [(spare, trainer.new_request("DELETE", "{exercise}/volunteers/1", ""))],
  }
}

test "each route keeps teams apart" with scenarios {
  set_time_limit(5m)

  // Whoever has an exercise's code may join it.
  joining = "POST /exercises/:id/volunteers"
  access_test.run(with_server, set_up_team, [
    :shared_input(joining, "code"),
    :grants_access(joining),
  ])
}

// This fails if a generated request breaks a rule in state.stet, causes a panic or gets a 500.
test "no sequence of requests breaks a rule" (seed: request_search.Seed) with scenarios {
  set_time_limit(5m)
  request_search.run(with_server, seed, set_up_team)
}

// Generated logins run into the throttle, and the simulation's random numbers drift apart during
// that wait, so the two worlds issue different tokens. So the scene sends the logins itself. It
// also tries joining itself, since a generated request would be given the real code.
test "nobody else can tell that Ann has an exercise" with scenarios {
  two_worlds.run(
    with_server,
    worlds => {
      (ann, bo) = (sign_up("ann"), sign_up("bo"))
      secret = worlds.secretly(
        owner: ann,
        outsiders: [bo, anonymous()],
        () => ann.post("/exercises", `{"title":"Secret"}`),
      )
      expect bo.post("/exercises/{secret.text_at("id")}/volunteers", `{"code":"guess"}`).status()
        == 404
      expect bo.post("/login", "name=ann&password=a+wrong+guess", :form).status() == 401
      expect bo.post("/login", "name=bo&password=bo+password", :form).status() == 200
    },
    except: ["POST /login", "POST /exercises/:id/volunteers"],
  )
}

// No request can change an exercise's secrets and leave the rest, since a seed sets both. So this
// serves the real routes and two more. One plants an exercise with the secrets that a seed gives,
// and the other lets its trainer see that the two worlds really differ.
fn planting_server() -> u8 {
  serve_with_planting() catch _ { return 1 }
  0
}

fn serve_with_planting() {
  with saved_state.Store = database.open() {
    http.serve(
      "127.0.0.1",
      8090,
      http.Config {},
      sign_in,
      http.coded_errors,
      add_planting_routes,
      store: database.upkeep(),
    )
  }
}

fn add_planting_routes(edit router: http.Router<Text>) {
  add_routes(edit router)
  router.write("POST /planted/:seed", plant)
  router.read("GET /exercises/:id/seed", show_seed)
}

fn show_seed(caller: http.SignedIn<Text>, request: http.Request, id: Str) -> http.Response {
  seed = database.read(
    request,
    state => access.trained_exercise(state, access.viewer_for(caller), id).seed,
  )
  http.json(200, json.object().put("seed", seed).finish())
}

fn plant(caller: http.SignedIn<Text>, request: http.Request, seed: u32) -> http.Response {
  var scenario = invent.scenario(1, 3), rng = random.new(seed)
  for edit path in scenario.union.paths { path.floods_in = rng.between(4, 8) }
  for edit household in scenario.households {
    household.doubt = rng.between(2, 6)
    household.trusts = [HouseholdId(rng.below(18))]
    household.relatives = if seed == 1 { none } else { HouseholdId(rng.below(18)) }
  }

  database.write(request, caller, (state, tx) => {
    fresh = Exercise("Drill", tx.user_id, "code", seed, 3, :workshop)
    id = tx.new_id()
    state.add(id, Exercise { ..fresh, storm: Storm(scenario.union, scenario.households) })
    http.json(201, json.object().put("id", id).finish())
  })
}

test "no route tells a volunteer the seed, a later flood or an unvisited mind" with scenarios {
  set_time_limit(5m)
  two_worlds.run(
    scene => scenarios.run(planting_server, scene),
    worlds => {
      (ann, bo) = (sign_up("ann"), sign_up("bo"))
      planted = worlds.secretly_either(
        owner: ann,
        outsiders: [bo],
        () => ann.post("/planted/1", ""),
        () => ann.post("/planted/2", ""),
      )
      exercise = "/exercises/{planted.text_at("id")}"
      expect ann.get("{exercise}/seed").status() == 200
      expect enroll(ann, exercise, bo).status() == 201
      expect plan(bo, exercise, 1, `{"do":"megaphone","place":4},{"do":"megaphone","place":0}`)
          .status()
        == 204
      expect play(ann, exercise, 1).int_at("events.size") == 2

      // This round runs to landfall, so its timetable crosses the hours of the hidden floods.
      stops = `{"do":"visit","household":0,"about":"relatives"}`
        + `,{"do":"walk","place":8},{"do":"walk","place":0}`.repeat(4)
      expect plan(bo, exercise, 2, stops).status() == 204
      worlds.also_get(List.filled_by(10, hour => "{exercise}/hours/{hour}"))
    },
    except: ["POST /login", "POST /planted/:seed"],
  )
}

test "an old session needs the password to delete the account" with scenarios {
  with_server(() => {
    ann = sign_up("ann")
    wait(day)
    expect ann.delete("/me").status() == 403
    expect ann.call("DELETE", "/me", `{"password":"ann password"}`).status() == 204
  })
}

// Plays a workshop to landfall, and returns its debrief. Each of `rounds` is a volunteer, the hour
// in which they plan it, and its stops.
fn played_out(trainer: TestClient, exercise: Str, rounds: [(TestClient, Int, Text)] = []) -> Reply {
  for hour in 1..=8 {
    for (volunteer, planned_in, stops) in rounds {
      if planned_in == hour {
        expect plan(volunteer, exercise, hour, stops).status() == 204
      }
    }

    expect play(trainer, exercise, hour).status() == 200
  }

  trainer.get("{exercise}/debrief")
}

// Each ends with a comma, so a stop has to follow.
fn waits(turns: Size) -> Text { `{"do":"wait"},`.repeat(turns) }

fn visits(households: [Int]) -> Text {
  households.map(id => json.object().put("do", "visit").put("household", id).finish()).join(",")
}

// The lines of an hour's report that have `word` in them, each as in "3:20 bo warns …".
fn reported(member: TestClient, exercise: Str, hour: Int, word: Str = "") -> List<Text> {
  report = member.get("{exercise}/hours/{hour}")
  lines = List.filled_by(report.int_at("events.size"), at => {
    "{hour}:{report.int_at("events.{at}.minute").zero_pad(2)} {report.text_at("events.{at}.text")}"
  })

  lines.filter(line => line.contains(word))
}

test "the board shows each hour's flags, and whether the phones work" with scenarios {
  with_server(() => {
    (ann, bo, exercise) = small_team(seed: 3)
    for at, flags in [1, 1, 2, 2, 2, 3, 3, 3] {
      (hour, board) = (at + 1, bo.get(exercise))
      expect board.int_at("hour") == hour and board.int_at("flags") == flags
      expect board.json_at("do_phones_work") == "{hour <= 4}"
      expect play(ann, exercise, hour).status() == 200
    }

    last = bo.get(exercise)
    expect not last.contains(`"hour"`)
    expect last.int_at("flags") == 3 and last.json_at("do_phones_work") == "false"
  })
}

test "households that are as near to two shelters make for the first" with scenarios {
  with_server(() => {
    (ann, bo, exercise) = small_team(seed: 3)
    _ = played_out(ann, exercise, [
      (bo, 1, `{"do":"walk","place":3}`),
      (bo, 3, visits([9, 10, 11])),
    ])

    board = bo.get(exercise)
    for (id, left, safe) in [(10, "3:20", "3:40"), (11, "3:30", "3:50")] {
      house = "{board.text_at("households.{id}.name")}'s household in Majher Para"
      expect reported(bo, exercise, 3, house).last_items(2)
        == ["{left} {house} leaves home.", "{safe} {house} is safe in Hatkhola Shelter."]
      expect board.json_at("households.{id}.position") == `{"is":"in_shelter","place":7}`
    }
  })
}

test "an offer that's unused, or still open at landfall, is neither a visit nor an escort"
    with scenarios {
  with_server(() => {
    (ann, bo, exercise) = small_team(seed: 3)
    cy = sign_up("cy")
    expect enroll(ann, exercise, cy).status() == 201
    offer = `{"do":"escort","household":14}`
    debrief = played_out(ann, exercise, [(bo, 8, waits(5) + offer), (cy, 8, waits(3) + offer)])
    expect reported(bo, exercise, 8, "Dulal") == [
      "8:30 cy offers to escort Dulal's household in Hatkhola.",
      "8:40 Dulal's household in Hatkhola doesn't set out with cy.",
      "8:50 bo offers to escort Dulal's household in Hatkhola.",
    ]
    expect bo.get("{exercise}/hours/8").contains(`"minute":40,"kind":"escort_unused"`)
    expect bo.get(exercise).json_at("volunteers.0.position") == `{"is":"escorting","household":14}`
    for id in 0..2 {
      for deed in ["megaphones", "visits", "escorts"] {
        expect debrief.int_at("volunteers.{id}.{deed}") == 0
      }

      expect debrief.json_at("volunteers.{id}.is_in_shelter") == "false"
    }
  })
}

test "a household that's turned away and cut off is stranded, with its escort" with scenarios {
  with_server(() => {
    (ann, bo, exercise) = small_team(seed: 5)
    debrief = played_out(ann, exercise, [
      (bo, 1, `{"do":"walk","place":0}`),
      (bo, 3, visits([0, 1, 2]) + `,{"do":"walk","place":2}`),
      (bo, 5, visits([7, 6]) + `,{"do":"escort","household":6,"shelter":6}`),
    ])

    house = "Fatema's household in Keoratali"
    expect [6, 7, 8].flat_map(hour => reported(bo, exercise, hour, house)).last_items(2) == [
      "6:10 {house} finds the canal bank under water.",
      "6:10 {house} is stranded on the path, at Keoratali.",
    ]
    expect debrief.int_at("on_path.0.household.id") == 6
    expect debrief.json_at("on_path.0.turned_away_from") == "[6]"
    expect debrief.json_at("on_path.0.is_stranded") == "true"
    expect debrief.json_at("on_path.0.leg") == `{"path":5,"to":2,"minutes_left":0}`
    expect debrief.int_at("volunteers.0.visits") == 5
      and debrief.int_at("volunteers.0.escorts") == 1
    expect debrief.json_at("volunteers.0.is_in_shelter") == "false"
  })
}

test "a household that's still walking at landfall isn't stranded" with scenarios {
  with_server(() => {
    (ann, bo, exercise) = small_team(seed: 3)
    stops = waits(4) + `{"do":"visit","household":12,"shelter":8}`
    debrief = played_out(ann, exercise, [(bo, 8, stops)])
    expect debrief.int_at("on_path.size") == 1 and debrief.int_at("on_path.0.household.id") == 12
    expect debrief.json_at("on_path.0.left.at") == `{"hour":8,"minute":50}`
    expect debrief.json_at("on_path.0.leg") == `{"path":10,"to":5,"minutes_left":10}`
    expect debrief.json_at("on_path.0.is_stranded") == "false"
    expect debrief.json_at("on_path.0.turned_away_from") == "[]"
    expect debrief.int_at("on_path.0.directed_to") == 8
    expect debrief.json_at("on_path.0.would_have_reached") == "[7]"
  })
}

test "a report tells each kind of call, and each stop that's skipped" with scenarios {
  with_server(() => {
    (ann, bo, exercise) = small_team(seed: 3)
    calls = `{"do":"visit","household":12,"about":"livestock"},`
      + `{"do":"visit","household":12,"about":"relatives"},{"do":"escort","household":14},`
      + visits([12, 12])
    _ = played_out(ann, exercise, [(bo, 1, calls), (bo, 5, `{"do":"megaphone","place":1}`)])
    expect [1, 5].flat_map(hour => reported(bo, exercise, hour, " bo")) == [
      "1:00 bo gets the animals of Fatema's household in Hatkhola onto high ground.",
      "1:10 bo has no word of relatives for Fatema's household in Hatkhola.",
      "1:20 bo offers to escort Dulal's household in Hatkhola.",
      "1:30 Dulal's household in Hatkhola doesn't set out with bo.",
      "1:30 bo warns Fatema's household in Hatkhola, at the door.",
      "1:40 bo skips Fatema's household in Hatkhola, which has left or has an escort.",
      "5:00 bo has no dry way to Notun Char.",
    ]
  })
}

test "a member's list has the exercises that they train or have joined, oldest first"
    with scenarios {
  with_server(() => {
    (ann, bo) = (sign_up("ann"), sign_up("bo"))
    (zebra, apple) = (new_exercise(ann, "Zebra"), new_exercise(bo, "Apple"))
    _ = new_exercise(ann, "Mango")
    expect enroll(bo, apple, ann).status() == 201
    _ = played_out(ann, zebra)

    listed = ann.get("/exercises")
    titles = List.filled_by(listed.int_at("exercises.size"), at => {
      listed.text_at("exercises.{at}.title")
    })

    expect titles == ["Zebra", "Apple", "Mango"]
    expect not listed.json_at("exercises.0").contains(`"hour"`)
    expect listed.int_at("exercises.1.hour") == 1 and listed.int_at("exercises.2.hour") == 1
  })
}

test "a trainer who empties their own seat keeps the exercise, and its code" with scenarios {
  with_server(() => {
    ann = sign_up("ann")
    exercise = new_exercise(ann, "Mango")
    code = invitation(ann, exercise)
    expect enroll(ann, exercise, ann).int_at("id") == 0
    expect ann.delete("{exercise}/volunteers/0").status() == 204
    expect invitation(ann, exercise) == code and ann.get(exercise).status() == 200
  })
}

test "logging out ends only that session" with scenarios {
  with_server(() => {
    first = sign_up("ann")
    login = anonymous().post("/login", "name=ann&password=ann+password", :form)
    second = as_user("ann").with_login(login)
    expect first.post("/logout", "").status() == 204
    expect first.get("/exercises").status() == 401 and second.get("/exercises").status() == 200
  })
}

test "the health check needs no token" with scenarios {
  with_server(() => { expect anonymous().get("/healthz").status() == 200 })
}
