// The debrief, as the trainer is sent it.
import server/scenarios { Reply }
import ../main { with_server }
import ./steps { enroll, play, played_out, reported, sign_up, small_team, visits, waits }

// All day, Bo in Hatkhola and Cy in Uttar Para each send households to the other's shelter.
fn debrief_of_clashing_directions(seed: Int) -> Reply {
  (ann, bo, exercise) = small_team(seed: seed)
  cy = sign_up("cy")
  expect enroll(ann, exercise, cy).status() == 201
  hours = List.filled_by(8, at => at + 1)
  played_out(ann, exercise, hours.flat_map(hour => [
    (bo, hour, List.filled(6, `{"do":"megaphone","place":4,"shelter":8}`).join(",")),
    (cy, hour, List.filled(6, `{"do":"megaphone","place":5,"shelter":7}`).join(",")),
  ]))
}

test "the debrief is the trainer's, once the storm is over" with scenarios {
  with_server(() => {
    (ann, bo, exercise) = small_team()
    for hour in 1..=8 {
      expect ann.get("{exercise}/debrief").text_at("error") == "before_landfall"
      expect play(ann, exercise, hour).status() == 200
    }

    expect bo.get("{exercise}/debrief").status() == 403
    debrief = ann.get("{exercise}/debrief")
    expect debrief.int_at("seed") == 1 and debrief.int_at("stayed.size") == 18
    expect debrief.text_at("stayed.0.reason") == "never_warned"
  })
}

test "the debrief says which households no turn would have saved" with scenarios {
  with_server(() => {
    debrief = debrief_of_clashing_directions(3)
    expect debrief.int_at("stayed.size") == 18
    expect debrief.json_at("stayed.12.last_chance") == `{"hour":8,"minute":50}`
    for id in 0..18 {
      expect debrief.json_at("stayed.{id}.no_turn_works") == "{9 <= id <= 14}"
    }
  })
}

test "the debrief shows how long a household would have had without the team's directions"
    with scenarios {
  with_server(() => {
    debrief = debrief_of_clashing_directions(3)
    expect debrief.text_at("stayed.17.reason") == "warned_too_late"
    expect debrief.json_at("stayed.17.last_chance") == `{"hour":1,"minute":20}`
    expect debrief.json_at("stayed.17.last_chance_without_directions") == `{"hour":8,"minute":50}`
    expect not debrief.json_at("stayed.15").contains("last_chance_without_directions")
  })
}

test "the debrief lists the shelters that a stranded household would have reached" with scenarios {
  with_server(() => {
    (ann, bo, exercise) = small_team(seed: 40)
    debrief = played_out(ann, exercise, [
      (bo, 1, `{"do":"walk","place":0}`),
      (bo, 4, waits(4) + `{"do":"megaphone","place":0}`),
    ])

    expect debrief.json_at("on_path.0.would_have_reached") == "[7,8]"
    expect not debrief.contains("directed_to")
  })
}

test "a household that's turned away and cut off is stranded, with its escort" with scenarios {
  with_server(() => {
    (ann, bo, exercise) = small_team(seed: 5)
    debrief = played_out(ann, exercise, [
      (bo, 1, `{"do":"walk","place":0}`),
      (bo, 3, visits([0, 1, 2]) + `,{"do":"walk","place":2}`),
      (bo, 5, visits([7, 6]) + `,{"do":"escort","household":6,"shelter":6}`),
    ])

    house = "Fatema's household in Keoratali"
    expect [6, 7, 8].flat_map(hour => reported(bo, exercise, hour, house)).last_items(2) == [
      "6:10 {house} finds the canal bank under water.",
      "6:10 {house} is stranded on the path, at Keoratali.",
    ]
    expect debrief.int_at("on_path.0.household.id") == 6
    expect debrief.json_at("on_path.0.turned_away_from") == "[6]"
    expect debrief.json_at("on_path.0.is_stranded") == "true"
    expect debrief.json_at("on_path.0.leg") == `{"path":5,"to":2,"minutes_left":0}`
    expect debrief.int_at("volunteers.0.visits") == 5
      and debrief.int_at("volunteers.0.escorts") == 1
    expect debrief.json_at("volunteers.0.is_in_shelter") == "false"
  })
}

test "a household that's still walking at landfall isn't stranded" with scenarios {
  with_server(() => {
    (ann, bo, exercise) = small_team(seed: 3)
    stops = waits(4) + `{"do":"visit","household":12,"shelter":8}`
    debrief = played_out(ann, exercise, [(bo, 8, stops)])
    expect debrief.int_at("on_path.size") == 1 and debrief.int_at("on_path.0.household.id") == 12
    expect debrief.json_at("on_path.0.left.at") == `{"hour":8,"minute":50}`
    expect debrief.json_at("on_path.0.leg") == `{"path":10,"to":5,"minutes_left":10}`
    expect debrief.json_at("on_path.0.is_stranded") == "false"
    expect debrief.json_at("on_path.0.turned_away_from") == "[]"
    expect debrief.int_at("on_path.0.directed_to") == 8
    expect debrief.json_at("on_path.0.would_have_reached") == "[7]"
  })
}

test "an offer that's unused, or still open at landfall, is neither a visit nor an escort"
    with scenarios {
  with_server(() => {
    (ann, bo, exercise) = small_team(seed: 3)
    cy = sign_up("cy")
    expect enroll(ann, exercise, cy).status() == 201
    offer = `{"do":"escort","household":14}`
    debrief = played_out(ann, exercise, [(bo, 8, waits(5) + offer), (cy, 8, waits(3) + offer)])
    expect reported(bo, exercise, 8, "Dulal") == [
      "8:30 cy offers to escort Dulal's household in Hatkhola.",
      "8:40 Dulal's household in Hatkhola doesn't set out with cy.",
      "8:50 bo offers to escort Dulal's household in Hatkhola.",
    ]
    expect bo.get("{exercise}/hours/8").contains(`"minute":40,"kind":"escort_unused"`)
    expect bo.get(exercise).json_at("volunteers.0.position") == `{"is":"escorting","household":14}`
    for id in 0..2 {
      for deed in ["megaphones", "visits", "escorts"] {
        expect debrief.int_at("volunteers.{id}.{deed}") == 0
      }

      expect debrief.json_at("volunteers.{id}.is_in_shelter") == "false"
    }
  })
}
