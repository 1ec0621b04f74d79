// A daily exercise, through outages, crashes and a clock that's wrong.
import time
import server/scenarios { TestClient, checkpoint, day, kill, move_clock, start, wait }
import ../main { with_server }
import ./steps { plan, play, small_team }

// An hour after Ann plays hour 1, the clock is ten days ahead for a minute, in which hour 2 plays.
fn team_after_a_wrong_clock() -> (TestClient, TestClient, Text) {
  (ann, bo, exercise) = small_team("daily")
  expect play(ann, exercise, 1).status() == 200
  wait(1h)
  move_clock(day * 10)
  wait(1m)
  move_clock(day * -10)
  expect bo.get(exercise).int_at("hour") == 3
  (ann, bo, exercise)
}

fn time_to_next_hour(member: TestClient, exercise: Str) -> Duration {
  due = time.parse(member.get(exercise).text_at("next_hour_at")) else panic("it's a time")
  due - Moment.from_ms(checkpoint().at)
}

test "once its trainer begins it, a daily exercise plays one hour each day" with scenarios {
  with_server(() => {
    (ann, bo, exercise) = small_team("daily")
    wait(48h)
    expect play(ann, exercise, 1).status() == 200
    expect play(ann, exercise, 2).text_at("error") == "plays_by_itself"
    expect plan(bo, exercise, 2, `{"do":"megaphone","place":4}`).status() == 204

    wait(23h + 59m)
    for hour in 2..=8 {
      expect bo.get(exercise).int_at("hour") == hour
      wait(day)
    }

    expect bo.get("{exercise}/hours/2").text_at("events.0.kind") == "megaphone"
    expect bo.get("{exercise}/hours/8").status() == 200
    expect not bo.get(exercise).contains("next_hour_at")
  })
}

test "days of outage cost the team no hours" with scenarios {
  with_server(() => {
    (ann, bo, exercise) = small_team("daily")
    expect play(ann, exercise, 1).status() == 200
    kill()
    wait(95h)
    start([])
    wait(24h)
    expect bo.get(exercise).int_at("hour") == 3
    wait(2h)
    expect bo.get(exercise).int_at("hour") == 4
  })
}

// This runs many times, with a crash, a power loss or a bad disk at each write in turn.
test "whatever fails, an acknowledged round is played, and its hour is played once" with scenarios {
  with_server(() => {
    (ann, bo, exercise) = small_team("daily")
    expect play(ann, exercise, 1).status() == 200
    wait(23h + 59m)
    planned = simulate(() => {
      reply = plan(bo, exercise, 2, `{"do":"walk","place":5}`)
      wait(2m)
      reply
    })

    wait(10m)
    board = bo.get(exercise)
    expect board.int_at("hour") == 3
    if planned.end is :status(204) { expect board.int_at("volunteers.0.position.place") == 5 }
  })
}

test "the trainer can play an hour that a wrong clock has put off, and the next is a day later"
    with scenarios {
  with_server(() => {
    (ann, bo, exercise) = team_after_a_wrong_clock()
    refused = play(bo, exercise, 3)
    expect refused.status() == 403 and refused.text_at("error") == "not_trainer"
    expect play(ann, exercise, 4).text_at("error") == "wrong_hour"

    report = play(ann, exercise, 3)
    expect report.status() == 200 and report.body == bo.get("{exercise}/hours/3").body
    expect day - 1s < time_to_next_hour(bo, exercise) <= day
    too_soon = play(ann, exercise, 4)
    expect too_soon.status() == 409 and too_soon.text_at("error") == "plays_by_itself"

    wait(23h + 59m)
    expect bo.get(exercise).int_at("hour") == 4
    wait(2m)
    expect bo.get(exercise).int_at("hour") == 5
  })
}

test "an hour that a wrong clock has put off plays by itself, if the trainer waits" with scenarios {
  with_server(() => {
    (ann, bo, exercise) = team_after_a_wrong_clock()
    wait(time_to_next_hour(bo, exercise) - 36h)
    expect play(ann, exercise, 3).text_at("error") == "plays_by_itself"
    wait(35h + 59m)
    expect bo.get(exercise).int_at("hour") == 3
    wait(2m)
    expect bo.get(exercise).int_at("hour") == 4
  })
}
