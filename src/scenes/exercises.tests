// Creating, listing and deleting exercises, and the health check.
import server/scenarios { anonymous, kill, start }
import ../main { with_server }
import ./steps { enroll, new_exercise, played_out, sign_up }

test "a trainer creates an exercise, looks at its union and deletes it" with scenarios {
  with_server(() => {
    ann = sign_up("ann")
    exercise = new_exercise(ann)
    expect ann.get("/exercises").text_at("exercises.0.title") == "Drill"

    board = ann.get(exercise)
    expect board.int_at("hour") == 1 and board.int_at("households.size") == 18
    sizes = List.filled_by(18, i => board.int_at("households.{i}.residents"))
    expect board.int_at("residents.at_home") == sizes.sum()
    expect board.text_at("households.0.position.is") == "at_home"
    expect not ["seed", "doubt", "trusts", "floods_in"].any(secret => board.contains(secret))

    expect ann.delete(exercise).status() == 204
    expect ann.get(exercise).status() == 404
  })
}

test "an exercise is created once for each idempotency key, even across a crash" with scenarios {
  with_server(() => {
    ann = sign_up("ann").with_header("idempotency-key", "k")
    id = ann.post("/exercises", `{"title":"Drill"}`).text_at("id")
    kill()
    start([])
    expect ann.post("/exercises", `{"title":"Drill"}`).text_at("id") == id
  })
}

test "a member's list has the exercises that they train or have joined, oldest first"
    with scenarios {
  with_server(() => {
    (ann, bo) = (sign_up("ann"), sign_up("bo"))
    (zebra, apple) = (new_exercise(ann, "Zebra"), new_exercise(bo, "Apple"))
    _ = new_exercise(ann, "Mango")
    expect enroll(bo, apple, ann).status() == 201
    _ = played_out(ann, zebra)

    listed = ann.get("/exercises")
    titles = List.filled_by(listed.int_at("exercises.size"), at => {
      listed.text_at("exercises.{at}.title")
    })

    expect titles == ["Zebra", "Apple", "Mango"]
    expect not listed.json_at("exercises.0").contains(`"hour"`)
    expect listed.int_at("exercises.1.hour") == 1 and listed.int_at("exercises.2.hour") == 1
  })
}

test "the health check needs no token" with scenarios {
  with_server(() => { expect anonymous().get("/healthz").status() == 200 })
}
