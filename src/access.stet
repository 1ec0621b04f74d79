// Who may do what. Handlers get an exercise only from here, and don't test the caller themselves.
import error
import sha256
import server/http
import server/private_rows { Private }
import server/saved_state { Tx }
import ./events { VolunteerId }
import ./exercise { Exercise, Seat }
import ./state { State }

// Who is asking. Only this module can make one, so a handler can't act as someone else.
pub check Viewer { pub readonly member: Text }

pub fn viewer_for(caller: http.SignedIn<Text>) -> Viewer {
  claim result.member == caller.id

  Viewer { member: caller.id }
}

pub fn writer_for(tx: Tx) -> Viewer {
  claim result.member == tx.user_id

  Viewer { member: tx.user_id }
}

// Every function that calls this claims whom it lets in.
fn any_exercise(state: State, id: Str) -> Exercise {
  stored = error.found(state.exercises.get(id))
  exercise = stored.read(private_rows.read_as(stored.owner)) else panic("a row's owner can read it")
  if exercise.trainer != stored.owner { panic("an exercise is saved under its trainer") }
  exercise
}

// Another team's exercise gets 404, as if it didn't exist.
pub fn team_exercise(state: State, viewer: Viewer, id: Str) -> Exercise {
  claim if succeeds {
    result.trainer == viewer.member
      or any seat in result.seats { seat is some(taken) and taken.member == viewer.member }
  }

  exercise = any_exercise(state, id)
  is_in_team =
    exercise.trainer == viewer.member or exercise.volunteer_for(viewer.member) is not none
  if not is_in_team { fail error.not_found() }
  exercise
}

pub fn trained_exercise(state: State, viewer: Viewer, id: Str) -> Exercise {
  claim if succeeds { result.trainer == viewer.member }

  exercise = team_exercise(state, viewer, id)
  if exercise.trainer != viewer.member { fail only_trainer() }
  exercise
}

pub fn invited_exercise(state: State, id: Str, code: Str) -> Exercise {
  claim if succeeds { result.code == code }

  exercise = any_exercise(state, id)
  if not sha256.constant_time_eq(exercise.code, code) { fail error.not_found() }
  exercise
}

// For the job that plays daily hours, which has no caller.
pub fn due_exercise(state: State, tx: Tx, id: Str) -> Exercise {
  claim if succeeds {
    tx.user_id == "" and result.next_hour_at is some(due) and due <= tx.now
  }

  exercise = any_exercise(state, id)
  is_due = exercise.next_hour_at is some(due) and due <= tx.now
  if not is_due or tx.user_id != "" { fail error.other("only a job plays an hour, once it's due") }
  exercise
}

pub fn own_volunteer(viewer: Viewer, exercise: Exercise) -> VolunteerId {
  claim if succeeds {
    exercise.seats.get(Int(result)) is some(some(seat)) and seat.member == viewer.member
  }

  exercise.volunteer_for(viewer.member)
    else fail error.forbidden("only a volunteer has a round", code: "not_volunteer")
}

// A volunteer may leave, and the trainer may remove anyone, even if they've already left.
pub fn permit_removal(viewer: Viewer, exercise: Exercise, seat: Seat?) {
  if viewer.member != exercise.trainer and seat?.member != viewer.member { fail only_trainer() }
}

fn only_trainer() -> error.Error {
  error.forbidden("only the trainer can do that", code: "not_trainer")
}

// The exercises that the viewer trains or volunteers in, oldest first.
pub fn exercise_ids(state: State, viewer: Viewer) -> List<Text> {
  state.exercises.all_with_key(it => it.team, viewer.member).keys()
}
