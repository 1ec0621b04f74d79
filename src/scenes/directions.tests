// Stops that name a shelter.
import server/scenarios { kill, start }
import ../main { with_server }
import ./steps { plan, play, small_team }

test "a round shows its stops' shelters, and stands when one with bad directions is refused"
    with scenarios {
  with_server(() => {
    (_, bo, exercise) = small_team(seed: 3)
    stops = `{"do":"megaphone","place":2,"shelter":7},{"do":"escort","household":14,"shelter":6},`
      + `{"do":"visit","household":0,"about":"warning","shelter":8},{"do":"megaphone","place":2}`
    expect plan(bo, exercise, 1, stops).status() == 204

    for (stop, code) in [
      (`{"do":"megaphone","place":2,"shelter":4}`, "not_a_shelter"),
      (`{"do":"megaphone","place":2,"shelter":9}`, "no_such_place"),
      (`{"do":"megaphone","place":2,"shelter":-1}`, "no_such_place"),
      (`{"do":"megaphone","place":6,"shelter":4}`, "not_a_village"),
    ] {
      refused = plan(bo, exercise, 1, `{"do":"wait"},` + stop)
      expect refused.status() == 400 and refused.text_at("error") == code
      expect refused.text_at("field") == "stops[1]"
    }

    expect plan(bo, exercise, 1, `{"do":"walk","place":2,"shelter":7}`).status() == 400
    expect plan(bo, exercise, 1, `{"do":"wait","shelter":7}`).status() == 400
    expect bo.get(exercise).json_at("volunteers.0.round") == "[{stops}]"
  })
}

test "directions outlast a crash, and show in the report and on the board" with scenarios {
  with_server(() => {
    (ann, bo, exercise) = small_team(seed: 3)
    expect plan(bo, exercise, 1, `{"do":"walk","place":2}`).status() == 204
    for hour in 1..=2 { expect play(ann, exercise, hour).status() == 200 }
    expect not bo.get(exercise).contains("directed_to")
    expect plan(bo, exercise, 3, `{"do":"megaphone","place":2,"shelter":7}`).status() == 204

    kill()
    start([])
    report = play(ann, exercise, 3)
    expect report.json_at("events.0")
      == `{"minute":0,"kind":"megaphone","shelter":7,"text":"bo calls the warning through `
        + `Keoratali. The directions are to Hatkhola Shelter."}`
    expect report.body.count(`"shelter":`) == 1

    kill()
    start([])
    expect bo.get("{exercise}/hours/3").body == report.body
    board = bo.get(exercise)
    expect board.json_at("households.6.position") == `{"is":"in_shelter","place":7}`
    expect board.int_at("households.8.directed_to") == 7
  })
}
