// Who may do what. Handlers get an exercise only from here, and don't test the caller themselves.
import error
import server/http
import server/private_rows { Private }
import server/saved_state { Tx }
import ./exercise { Exercise }
import ./state { State }

// Who is asking. Only this module can make one, so a handler can't act as someone else.
pub check Viewer { pub readonly member: Text }

pub fn viewer_for(caller: http.SignedIn<Text>) -> Viewer {
  claim result.member == caller.id

  Viewer { member: caller.id }
}

pub fn writer_for(tx: Tx) -> Viewer {
  claim result.member == tx.user_id

  Viewer { member: tx.user_id }
}

// Another team's exercise gets 404, as if it didn't exist.
pub fn team_exercise(state: State, viewer: Viewer, id: Str) -> Exercise {
  claim if succeeds { result.trainer == viewer.member }

  stored = error.found(state.exercises.get(id))
  exercise = stored.read(private_rows.read_as(stored.owner)) else panic("a row's owner can read it")
  if exercise.trainer != viewer.member { fail error.not_found() }
  exercise
}

pub fn exercise_ids(state: State, viewer: Viewer) -> List<Text> {
  state.exercises.all_with_key(it => it.trainer, viewer.member).keys()
}
