// The routes that plan an hour, play it and report on it.
import error
import json { Json }
import server/http { Request, Response, SignedIn }
import server/jobs
import server/saved_state { Tx }
import server/verbs { Verbs }
import ./access
import ./exercise { Exercise, Round }
import ./refusals
import ./report { Report }
import ./rounds { Mistake, Stop }
import ./state { State, database }

pub fn add_routes(edit router: http.Router<Text>) {
  router.write("PUT /exercises/:id/hours/:hour/round", plan)
  router.write("POST /exercises/:id/hours/:hour/play", play)
  router.read("GET /exercises/:id/hours/:hour", show)
  router.background(
    () => jobs.when_due(database, state => state.exercises.times(it => it.due), play_due)
  )
}

data NewRound is Json { stops: Round }

fn plan(caller: SignedIn<Text>, request: Request, id: Str, hour: Int, new: NewRound) -> Response {
  database.write(request, caller, (state, tx) => {
    viewer = access.writer_for(tx)
    var exercise = access.team_exercise(state, viewer, id)
    volunteer = access.own_volunteer(viewer, exercise)
    check_round(exercise, hour, new.stops)
    exercise.plan(volunteer, new.stops)
    state.save(id, exercise)
    http.empty(204)
  })
}

pub fn check_round(exercise: Exercise, hour: Int, stops: [Stop]) {
  exercise.check_hour(hour) catch e { fail refusals.error_for(e) }
  refuse_first(stops.map(stop => stop.mistake(exercise.storm.census)))
}

fn refuse_first(mistakes: [Mistake?]) {
  for at, found in mistakes {
    if found is some(mistake) { fail refusals.error_for_stop(at, mistake) }
  }
}

fn play(caller: SignedIn<Text>, request: Request, id: Str, hour: Int) -> Response {
  database.write(request, caller, (state, tx) => {
    var exercise = access.trained_exercise(state, access.writer_for(tx), id)
    exercise.play_by_hand(hour, tx.now) catch e { fail refusals.error_for(e) }
    state.save(id, exercise)
    http.json_of(200, report.report(exercise, hour))
  })
}

fn play_due(edit state: State, edit tx: Tx, id: Str) {
  var exercise = access.due_exercise(state, tx, id)
  exercise.play_hour(tx.now)
  state.save(id, exercise)
}

fn show(caller: SignedIn<Text>, request: Request, id: Str, hour: Int) -> Report {
  database.read(request, state => {
    report_on(access.team_exercise(state, access.viewer_for(caller), id), hour)
  })
}

pub fn report_on(exercise: Exercise, hour: Int) -> Report {
  // A later hour's report would give away its floods.
  if not 1 <= hour < exercise.storm.census.hour() {
    fail error.not_found("that hour hasn't been played")
  }

  report.report(exercise, hour)
}
