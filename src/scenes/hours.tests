// Planning an hour and playing it, and what the board and the reports then show.
import tasks
import server/scenarios { kill, start }
import ../main { with_server }
import ./steps { enroll, plan, play, played_out, reported, sign_up, small_team, visits, waits }

test "a round is played with its hour, and what doesn't fit carries over" with scenarios {
  with_server(() => {
    (ann, bo, exercise) = small_team()
    stops = `{"do":"megaphone","place":0},{"do":"visit","household":0},{"do":"wait"}`
    expect plan(bo, exercise, 1, stops).status() == 204
    expect plan(ann, exercise, 1, stops).text_at("error") == "not_volunteer"
    expect play(bo, exercise, 1).text_at("error") == "not_trainer"
    report = play(ann, exercise, 1)
    expect report.text_at("events.0.text") == "bo calls the warning through Jelepara."

    kill()
    start([])
    board = bo.get(exercise)
    expect board.int_at("hour") == 2 and board.int_at("volunteers.0.position.place") == 0
    expect board.json_at("volunteers.0.round") == `[{"do":"wait"}]`
    expect bo.get("{exercise}/hours/1").body == report.body
    expect bo.get("{exercise}/hours/2").status() == 404
    expect plan(bo, exercise, 1, "").text_at("error") == "wrong_hour"
    expect plan(bo, exercise, 3, "").text_at("error") == "wrong_hour"

    for hour in 2..=8 { _ = play(ann, exercise, hour) }
    expect play(ann, exercise, 9).text_at("error") == "after_landfall"
    expect enroll(ann, exercise, ann).text_at("error") == "after_landfall"
  })
}

test "a round with a mistake is refused whole, and the stop is named" with scenarios {
  with_server(() => {
    (_, bo, exercise) = small_team()
    refused = plan(bo, exercise, 1, `{"do":"wait"},{"do":"visit","household":18}`)
    expect refused.text_at("error") == "no_such_household"
      and refused.text_at("field") == "stops[1]"
    expect plan(bo, exercise, 1, List.filled(31, `{"do":"wait"}`).join(",")).status() == 400
    expect bo.get(exercise).int_at("volunteers.0.round.size") == 0
  })
}

test "an hour is played once, and a round that races it is either played or refused"
    with scenarios {
  with_server(() => {
    (ann, bo, exercise) = small_team()
    replies = simulate(only: [], () => tasks.map_index(3, i => {
      if i == 0 { plan(bo, exercise, 1, `{"do":"walk","place":5}`) } else { play(ann, exercise, 1) }
    }))

    board = bo.get(exercise)
    expect board.int_at("hour") == 2 and replies[1..].count(reply => reply.status() == 409) == 1
    expect (replies[0].status(), board.int_at("volunteers.0.position.place")) is (204, 5) | (409, 4)
  })
}

test "the board shows each hour's flags, and whether the phones work" with scenarios {
  with_server(() => {
    (ann, bo, exercise) = small_team(seed: 3)
    for at, flags in [1, 1, 2, 2, 2, 3, 3, 3] {
      (hour, board) = (at + 1, bo.get(exercise))
      expect board.int_at("hour") == hour and board.int_at("flags") == flags
      expect board.json_at("do_phones_work") == "{hour <= 4}"
      expect play(ann, exercise, hour).status() == 200
    }

    last = bo.get(exercise)
    expect not last.contains(`"hour"`)
    expect last.int_at("flags") == 3 and last.json_at("do_phones_work") == "false"
  })
}

test "the board has a timetable for each volunteer, until landfall" with scenarios {
  with_server(() => {
    (ann, bo, exercise) = small_team(seed: 3)
    cy = sign_up("cy")
    expect enroll(ann, exercise, cy).status() == 201
    expect bo.get(exercise).json_at("volunteers.0.timetable") == "[]"

    stops = `{"do":"megaphone","place":2,"shelter":7},{"do":"escort","household":14},{"do":"wait"}`
    expect plan(bo, exercise, 1, stops).status() == 204
    expect plan(cy, exercise, 1, `{"do":"wait"}`).status() == 204
    kill()
    start([])
    board = ann.get(exercise)
    expect board.json_at("volunteers.0.round") == "[{stops}]"
    expect board.json_at("volunteers.0.timetable")
      == `[{"is":"due","hour":1,"minute":20},{"is":"due","hour":1,"minute":50},`
        + `{"is":"after_escort"}]`
    expect board.json_at("volunteers.1.timetable") == `[{"is":"due","hour":1,"minute":0}]`

    expect cy.delete("{exercise}/volunteers/1").status() == 204
    expect bo.get(exercise).json_at("volunteers.1.timetable") == "[]"

    for hour in 1..=7 { expect play(ann, exercise, hour).status() == 200 }
    stops_at_the_end = `{"do":"walk","place":1},` + waits(6) + `{"do":"wait"}`
    expect plan(bo, exercise, 8, stops_at_the_end).status() == 204
    last_board = bo.get(exercise)
    expect last_board.json_at("volunteers.0.timetable.0") == `{"is":"no_way"}`
    expect last_board.json_at("volunteers.0.timetable.7") == `{"is":"too_late"}`

    expect play(ann, exercise, 8).status() == 200
    expect bo.get(exercise).json_at("volunteers.0.round") == `[{"do":"wait"}]`
    expect not bo.get(exercise).contains("timetable")
  })
}

test "a report tells each kind of call, and each stop that's skipped" with scenarios {
  with_server(() => {
    (ann, bo, exercise) = small_team(seed: 3)
    calls = `{"do":"visit","household":12,"about":"livestock"},`
      + `{"do":"visit","household":12,"about":"relatives"},{"do":"escort","household":14},`
      + visits([12, 12])
    _ = played_out(ann, exercise, [(bo, 1, calls), (bo, 5, `{"do":"megaphone","place":1}`)])
    expect [1, 5].flat_map(hour => reported(bo, exercise, hour, " bo")) == [
      "1:00 bo gets the animals of Fatema's household in Hatkhola onto high ground.",
      "1:10 bo has no word of relatives for Fatema's household in Hatkhola.",
      "1:20 bo offers to escort Dulal's household in Hatkhola.",
      "1:30 Dulal's household in Hatkhola doesn't set out with bo.",
      "1:30 bo warns Fatema's household in Hatkhola, at the door.",
      "1:40 bo skips Fatema's household in Hatkhola, which has left or has an escort.",
      "5:00 bo has no dry way to Notun Char.",
    ]
  })
}

test "households that are as near to two shelters make for the first" with scenarios {
  with_server(() => {
    (ann, bo, exercise) = small_team(seed: 3)
    _ = played_out(ann, exercise, [
      (bo, 1, `{"do":"walk","place":3}`),
      (bo, 3, visits([9, 10, 11])),
    ])

    board = bo.get(exercise)
    for (id, left, safe) in [(10, "3:20", "3:40"), (11, "3:30", "3:50")] {
      house = "{board.text_at("households.{id}.name")}'s household in Majher Para"
      expect reported(bo, exercise, 3, house).last_items(2)
        == ["{left} {house} leaves home.", "{safe} {house} is safe in Hatkhola Shelter."]
      expect board.json_at("households.{id}.position") == `{"is":"in_shelter","place":7}`
    }
  })
}
