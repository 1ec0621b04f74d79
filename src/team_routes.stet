// The routes by which volunteers join a team and leave it.
import codec
import error
import json { Json }
import server/http { Created, Reply, Request, Response, SignedIn }
import server/verbs { Verbs }
import ./access
import ./events { VolunteerId }
import ./refusals
import ./state { database }

pub fn add_routes(edit router: http.Router<Text>) {
  router.read("GET /exercises/:id/invitation", show_invitation)
  router.write("POST /exercises/:id/volunteers", join)
  router.write("DELETE /exercises/:id/volunteers/:volunteer", remove)
}

data Invitation is Json { code: Text }
data Joined is Json { id: VolunteerId }

pub fn new_code() -> Text { codec.hex(Random.bytes(12)) }

fn show_invitation(caller: SignedIn<Text>, request: Request, id: Str) -> Invitation {
  database.read(request, state => {
    Invitation { code: access.trained_exercise(state, access.viewer_for(caller), id).code }
  })
}

fn join(caller: SignedIn<Text>, request: Request, id: Str, invitation: Invitation) -> Response {
  database.write(request, caller, (state, tx) => {
    var exercise = access.invited_exercise(state, id, invitation.code)
    member = error.found(tx.members.get(tx.user_id))
    volunteer = exercise.enroll(tx.user_id, member.name) catch e { fail refusals.error_for(e) }
    state.save(id, exercise)
    Created(Joined { id: volunteer }).respond()
  })
}

fn remove(caller: SignedIn<Text>, request: Request, id: Str, volunteer: Int) -> Response {
  database.write(request, caller, (state, tx) => {
    viewer = access.writer_for(tx)
    var exercise = access.team_exercise(state, viewer, id)
    seat = error.found(exercise.seats.get(volunteer))
    access.permit_removal(viewer, exercise, seat)
    exercise.vacate(VolunteerId(volunteer))

    // Someone who has been removed can't come back with the code that they know.
    if seat?.member != viewer.member { exercise.code = new_code() }
    state.save(id, exercise)
    http.empty(204)
  })
}
