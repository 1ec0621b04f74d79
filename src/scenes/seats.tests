// Joining a team, leaving it and being removed.
import tasks
import server/scenarios { wait }
import ../main { with_server }
import ./steps { enroll, invitation, new_exercise, plan, sign_up, small_team }

test "a volunteer joins with the trainer's code, and can then see the exercise" with scenarios {
  with_server(() => {
    (ann, bo) = (sign_up("ann"), sign_up("bo"))
    exercise = new_exercise(ann)
    expect bo.post("{exercise}/volunteers", `{"code":""}`).status() == 404
    expect bo.post("{exercise}/volunteers", invitation(bo, new_exercise(bo))).status() == 404
    expect bo.get(exercise).status() == 404

    expect enroll(ann, exercise, bo).int_at("id") == 0
    expect enroll(ann, exercise, bo).text_at("error") == "already_enrolled"
    expect bo.get("/exercises").int_at("exercises.size") == 2
    expect bo.get(exercise).json_at("volunteers.0.position") == `{"is":"at","place":4}`
    expect bo.get("{exercise}/invitation").status() == 403 and bo.delete(exercise).status() == 403
  })
}

test "a volunteer can leave, be removed or close their account" with scenarios {
  with_server(() => {
    (ann, bo, cy, dee) = (sign_up("ann"), sign_up("bo"), sign_up("cy"), sign_up("dee"))
    exercise = new_exercise(ann)
    for volunteer in [bo, cy, dee] { expect enroll(ann, exercise, volunteer).status() == 201 }
    old_code = invitation(ann, exercise)
    expect bo.delete("{exercise}/volunteers/1").status() == 403
    expect bo.delete("{exercise}/volunteers/0").status() == 204
    expect ann.delete("{exercise}/volunteers/1").status() == 204
    expect ann.delete("{exercise}/volunteers/3").status() == 404
    expect dee.delete("{exercise}/volunteers/1").status() == 403
    expect bo.get(exercise).status() == 404 and cy.get(exercise).status() == 404
    expect cy.post("{exercise}/volunteers", old_code).status() == 404

    expect ann.get(exercise).contains(`"dee"`)
    expect dee.delete("/me").status() == 204
    wait(1m)
    expect not ann.get(exercise).contains(`"dee"`)
  })
}

test "a trainer who empties their own seat keeps the exercise, and its code" with scenarios {
  with_server(() => {
    ann = sign_up("ann")
    exercise = new_exercise(ann, "Mango")
    code = invitation(ann, exercise)
    expect enroll(ann, exercise, ann).int_at("id") == 0
    expect ann.delete("{exercise}/volunteers/0").status() == 204
    expect invitation(ann, exercise) == code and ann.get(exercise).status() == 200
  })
}

test "one volunteer can't fill the team by leaving and coming back" with scenarios {
  with_server(() => {
    (ann, bo, cy) = (sign_up("ann"), sign_up("bo"), sign_up("cy"))
    exercise = new_exercise(ann)
    code = invitation(ann, exercise)
    for _ in 0..50 {
      id = bo.post("{exercise}/volunteers", code).int_at("id")
      expect bo.delete("{exercise}/volunteers/{id}").status() == 204
    }

    expect enroll(ann, exercise, cy).status() == 201
  })
}

test "a volunteer can't dodge being removed by leaving first" with scenarios {
  with_server(() => {
    (ann, bo, exercise) = small_team()
    code = invitation(ann, exercise)
    expect bo.delete("{exercise}/volunteers/0").status() == 204
    _ = ann.delete("{exercise}/volunteers/0")
    expect bo.post("{exercise}/volunteers", code).status() == 404
  })
}

type Move = leave | come_back | be_removed | make_a_new_account

test "whatever a volunteer has done, removing them shuts them out until they're invited again"
    with scenarios {
  moves = [each(Move.all), each(Move.all)]
  with_server(() => {
    (ann, first, exercise) = small_team()
    var bo = first, seat = 0, codes: List<Text> = [invitation(ann, exercise)]
    for move in moves {
      match move {
        :leave => _ = bo.delete("{exercise}/volunteers/{seat}")
        :be_removed => _ = ann.delete("{exercise}/volunteers/{seat}")
        :come_back => {
          joined = enroll(ann, exercise, bo)
          if joined.status() == 201 { seat = joined.int_at("id") }
        }
        :make_a_new_account => {
          expect bo.delete("/me").status() == 204
          wait(1m)
          bo = sign_up("bo{codes.size}")
        }
      }

      codes.push(invitation(ann, exercise))
    }

    expect ann.delete("{exercise}/volunteers/{seat}").status() == 204
    for code in codes {
      expect bo.post("{exercise}/volunteers", code).status() == 404
    }

    expect bo.get(exercise).status() == 404
    expect enroll(ann, exercise, bo).status() == 201
  })
}

test "volunteers who plan, join and leave at the same time lose none of each other's changes"
    with scenarios {
  with_server(() => {
    (ann, bo, exercise) = small_team()
    (cy, dee, eli) = (sign_up("cy"), sign_up("dee"), sign_up("eli"))
    for volunteer in [cy, dee] { expect enroll(ann, exercise, volunteer).status() == 201 }
    code = invitation(ann, exercise)
    replies = simulate(only: [], () => tasks.map_index(4, i => match i {
      0 => plan(bo, exercise, 1, `{"do":"wait"}`)
      1 => plan(cy, exercise, 1, `{"do":"walk","place":5}`)
      2 => dee.delete("{exercise}/volunteers/2")
      else => eli.post("{exercise}/volunteers", code)
    }))

    expect replies.map(reply => reply.status()) == [204, 204, 204, 201]
    board = eli.get(exercise)
    expect board.json_at("volunteers.0.round") == `[{"do":"wait"}]`
    expect board.json_at("volunteers.1.round") == `[{"do":"walk","place":5}]`
    expect board.text_at("volunteers.3.name") == "eli" and not board.contains(`"dee"`)
  })
}
