// The routes that set up exercises and show them.
import error
import json { Json }
import server/http { Created, Reply, Request, Response, SignedIn }
import server/verbs { Verbs }
import ./access
import ./board { Board }
import ./debrief { Debrief }
import ./exercise { Exercise, Pace, Title }
import ./invent { Seed, VillageSize, seed_count }
import ./state { database }
import ./team_routes

pub fn add_routes(edit router: http.Router<Text>) {
  router.write("POST /exercises", create)
  router.read("GET /exercises", list)
  router.read("GET /exercises/:id", show)
  router.read("GET /exercises/:id/debrief", show_debrief)
  router.write("DELETE /exercises/:id", delete)
}

data NewExercise is Json {
  title: Title,
  pace: Pace = :daily,
  seed: Seed? = none,
  households_per_village: VillageSize = 8,
}

pub data Summary is Json { id: Text, title: Text, hour: Int? }
data Summaries is Json { exercises: List<Summary> }

pub fn summary(id: Str, exercise: Exercise) -> Summary {
  Summary { id, title: exercise.title, hour: exercise.hour() }
}

fn create(caller: SignedIn<Text>, request: Request, new: NewExercise) -> Response {
  database.write(request, caller, (state, tx) => {
    id = tx.new_id()
    seed = new.seed else Random.below(seed_count)
    code = team_routes.new_code()
    exercise = Exercise(new.title, tx.user_id, code, seed, new.households_per_village, new.pace)
    state.add(id, exercise)
    Created(summary(id, exercise)).respond()
  })
}

fn list(caller: SignedIn<Text>, request: Request) -> Summaries {
  database.read(request, state => {
    viewer = access.viewer_for(caller)
    ids = access.exercise_ids(state, viewer)
    Summaries { exercises: ids.map(id => summary(id, access.team_exercise(state, viewer, id))) }
  })
}

fn show(caller: SignedIn<Text>, request: Request, id: Str) -> Board {
  database.read(
    request,
    state => board.board(id, access.team_exercise(state, access.viewer_for(caller), id)),
  )
}

fn show_debrief(caller: SignedIn<Text>, request: Request, id: Str) -> Debrief {
  database.read(request, state => {
    exercise = access.trained_exercise(state, access.viewer_for(caller), id)
    if exercise.hour() is not none {
      fail error.conflict("the debrief comes after landfall", code: "before_landfall")
    }

    debrief.debrief(exercise)
  })
}

fn delete(caller: SignedIn<Text>, request: Request, id: Str) -> Response {
  database.write(request, caller, (state, tx) => {
    _ = access.trained_exercise(state, access.writer_for(tx), id)
    state.exercises.remove(id)
    http.empty(204)
  })
}
