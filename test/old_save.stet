// Starts the built server on data that version d578485 saved, which is in d578485/. Ann trains a
// workshop with seed 3. Bo is volunteer 0 and Cy is volunteer 1, and in hour 1, which has been
// played, Bo walked to place 0. That version didn't record whose seat is whose.
import exec
import io
import json { Json }
import web
import ./built_server { Summaries, enroll, log_in, sign_up, start }

data Position { place: Int }
data Volunteer { name: Text?, position: Position }
data Team is Json { volunteers: List<Volunteer> }

const old_files = embed "d578485/"

// What happens between Bo's leaving and coming back.
type Absence = brief | across_a_restart | after_removal | while_dee_joins

fn check_seat_is_kept(absence: Absence) {
  io.remove_tree("data")
  io.make_folders("data")
  for (name, bytes) in old_files { io.save("data/{name}", bytes) }
  var server = start()
  (ann, bo) = (log_in("ann"), log_in("bo"))
  id = ann.get_json<Summaries>("/exercises").exercises[0].id

  remover = if absence is :after_removal { ann } else { bo }
  _ = remover.request("/exercises/{id}/volunteers/0", web.Request { method: "DELETE" })
  var expected: List<(Text?, Int)> = [(some("bo"), 0), (some("cy"), 4)]
  match absence {
    :brief | :after_removal => {}
    :across_a_restart => {
      _ = exec.stop(server, :kill, 0s)
      server = start()
    }
    :while_dee_joins => {
      if enroll(ann, id, sign_up("dee")) != 2 { panic("a newcomer didn't get a new seat") }
      expected.push((some("dee"), 4))
    }
  }

  if enroll(ann, id, bo) != 0 { panic("Bo came back as another volunteer") }
  team = bo.get_json<Team>("/exercises/{id}").volunteers
  if team.map(each => (each.name, each.position.place)) != expected {
    panic("the board has the wrong team")
  }

  _ = exec.stop(server, :kill, 0s)
}

fn main() {
  for absence in Absence.all { check_seat_is_kept(absence) }
}
