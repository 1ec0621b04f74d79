// Starts the built server on data that version d578485 saved, which is in d578485/. Ann trains a
// workshop with seed 3. Bo is volunteer 0 and Cy is volunteer 1, and in hour 1, which has been
// played, Bo walked to place 0. That version didn't record whose seat is whose.
import exec
import io
import json { Json }
import settings
import web

data Token is Json { token: Text }
data Summary is Json { id: Text }
data Summaries is Json { exercises: List<Summary> }
data Joined is Json { id: Int }
data Position { place: Int }
data Volunteer { name: Text?, position: Position }
data Team is Json { volunteers: List<Volunteer> }

const old_files = embed "d578485/"

// What happens between Bo's leaving and coming back.
type Absence = brief | across_a_restart | after_removal | while_dee_joins

// Starts the server, and waits until it says that it's ready.
fn start() -> exec.Child {
  program = settings.program("PROGRAM") else panic("PROGRAM isn't set")
  options = exec.Start { output: :pipe, error: :inherit, overrides: exec.any_environment() }
  :started(server) = exec.start(program, options) else panic("the server didn't start")
  if Exec.stream(server, :output)?.next() is none { panic("the server didn't start") }
  server
}

// `route` is "login" or "join".
fn sign_in(route: Str, name: Str) -> web.Client {
  url = settings.url("URL") else panic("URL isn't set")
  var client = web.Client { site: web.site(url) }
  login = json.object().put("name", name).put("password", "a long password").finish()
  token = client.post_json<Token>("/{route}", login).token
  client.auth = web.bearer_from_secret(copy token, url)
  client
}

fn enroll(trainer: web.Client, id: Str, member: web.Client) -> Int {
  invitation = trainer.get_json<json.RawJson>("/exercises/{id}/invitation")
  member.post_json<Joined>("/exercises/{id}/volunteers", json.encode(invitation)).id
}

fn check_seat_is_kept(absence: Absence) {
  io.remove_tree("data")
  io.make_folders("data")
  for (name, bytes) in old_files { io.save("data/{name}", bytes) }
  var server = start()
  (ann, bo) = (sign_in("login", "ann"), sign_in("login", "bo"))
  id = ann.get_json<Summaries>("/exercises").exercises[0].id

  remover = if absence is :after_removal { ann } else { bo }
  _ = remover.request("/exercises/{id}/volunteers/0", web.Request { method: "DELETE" })
  var expected: List<(Text?, Int)> = [(some("bo"), 0), (some("cy"), 4)]
  match absence {
    :brief | :after_removal => {}
    :across_a_restart => {
      _ = exec.stop(server, :kill, 0s)
      server = start()
    }
    :while_dee_joins => {
      if enroll(ann, id, sign_in("join", "dee")) != 2 { panic("a newcomer didn't get a new seat") }
      expected.push((some("dee"), 4))
    }
  }

  if enroll(ann, id, bo) != 0 { panic("Bo came back as another volunteer") }
  team = bo.get_json<Team>("/exercises/{id}").volunteers
  if team.map(each => (each.name, each.position.place)) != expected {
    panic("the board has the wrong team")
  }

  _ = exec.stop(server, :kill, 0s)
}

fn main() {
  for absence in Absence.all { check_seat_is_kept(absence) }
}
