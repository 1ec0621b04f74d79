// Each test runs two servers that differ only in a secret, and compares all that outsiders are
// sent.
import server/scenarios { anonymous }
import server/two_worlds
import ../main { with_planting_server, with_server }
import ./steps { enroll, plan, play, sign_up }

// Generated logins run into the throttle, and the simulation's random numbers drift apart during
// that wait, so the two worlds issue different tokens. So the scene sends the logins itself. It
// also tries joining itself, since a generated request would be given the real code.
test "nobody else can tell that Ann has an exercise" with scenarios {
  two_worlds.run(
    with_server,
    worlds => {
      (ann, bo) = (sign_up("ann"), sign_up("bo"))
      secret = worlds.secretly(
        owner: ann,
        outsiders: [bo, anonymous()],
        () => ann.post("/exercises", `{"title":"Secret"}`),
      )
      expect bo.post("/exercises/{secret.text_at("id")}/volunteers", `{"code":"guess"}`).status()
        == 404
      expect bo.post("/login", "name=ann&password=a+wrong+guess", :form).status() == 401
      expect bo.post("/login", "name=bo&password=bo+password", :form).status() == 200
    },
    except: ["POST /login", "POST /exercises/:id/volunteers"],
  )
}

test "no route tells a volunteer the seed, a later flood or an unvisited mind" with scenarios {
  set_time_limit(5m)
  two_worlds.run(
    with_planting_server,
    worlds => {
      (ann, bo) = (sign_up("ann"), sign_up("bo"))
      planted = worlds.secretly_either(
        owner: ann,
        outsiders: [bo],
        () => ann.post("/planted/1", ""),
        () => ann.post("/planted/2", ""),
      )
      exercise = "/exercises/{planted.text_at("id")}"
      expect ann.get("{exercise}/seed").status() == 200
      expect enroll(ann, exercise, bo).status() == 201
      expect plan(bo, exercise, 1, `{"do":"megaphone","place":4},{"do":"megaphone","place":0}`)
          .status()
        == 204
      expect play(ann, exercise, 1).int_at("events.size") == 2

      // This round runs to landfall, so its timetable crosses the hours of the hidden floods.
      stops = `{"do":"visit","household":0,"about":"relatives"}`
        + `,{"do":"walk","place":8},{"do":"walk","place":0}`.repeat(4)
      expect plan(bo, exercise, 2, stops).status() == 204
      worlds.also_get(List.filled_by(10, hour => "{exercise}/hours/{hour}"))
    },
    except: ["POST /login", "POST /planted/:seed"],
  )
}
