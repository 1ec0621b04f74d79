// The routes that plan an hour and play it.
import json { Json }
import server/http { Request, Response, SignedIn }
import server/verbs { Verbs }
import ./access
import ./exercise { Round }
import ./refusals
import ./state { database }

pub fn add_routes(edit router: http.Router<Text>) {
  router.write("PUT /exercises/:id/hours/:hour/round", plan)
  router.write("POST /exercises/:id/hours/:hour/play", play)
}

data NewRound is Json { stops: Round }

fn plan(caller: SignedIn<Text>, request: Request, id: Str, hour: Int, new: NewRound) -> Response {
  database.write(request, caller, (state, tx) => {
    viewer = access.writer_for(tx)
    var exercise = access.team_exercise(state, viewer, id)
    volunteer = access.own_volunteer(viewer, exercise)
    exercise.check_hour(hour) catch e { fail refusals.error_for(e) }
    for at, stop in new.stops {
      if stop.mistake(exercise.storm.census) is some(mistake) {
        fail refusals.error_for_stop(at, mistake)
      }
    }

    exercise.plan(volunteer, new.stops)
    state.save(id, exercise)
    http.empty(204)
  })
}

fn play(caller: SignedIn<Text>, request: Request, id: Str, hour: Int) -> Response {
  database.write(request, caller, (state, tx) => {
    var exercise = access.trained_exercise(state, access.writer_for(tx), id)
    exercise.check_hour(hour) catch e { fail refusals.error_for(e) }
    exercise.play_hour()
    state.save(id, exercise)
    http.empty(204)
  })
}
