// The routes that set up exercises.
import json { Json }
import server/http { Created, Reply, Request, Response, SignedIn }
import server/verbs { Verbs }
import ./exercise { Exercise, Title }
import ./state { database }

pub fn add_routes(edit router: http.Router<Text>) { router.write("POST /exercises", create) }

data NewExercise is Json { title: Title }
data Summary is Json { id: Text, title: Text }

fn create(caller: SignedIn<Text>, request: Request, new: NewExercise) -> Response {
  database.write(request, caller, (state, tx) => {
    id = tx.new_id()
    state.save(id, Exercise { title: new.title, trainer: tx.user_id })
    Created(Summary { id, title: new.title }).respond()
  })
}
