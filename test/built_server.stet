// How the scripts in this folder start the built server, and call it. PROGRAM is the server's path,
// PORT is a free port, and URL is that port's address.
import exec
import json { Json }
import settings
import web

pub data Summary is Json { id: Text }
pub data Summaries is Json { exercises: List<Summary> }

data Token is Json { token: Text }
data Invitation is Json { code: Text }
data Joined is Json { id: Int }

// Starts the server, and waits until it says that it's ready.
pub fn start() -> exec.Child {
  program = settings.program("PROGRAM") else panic("PROGRAM isn't set")
  options = exec.Start { output: :pipe, error: :inherit, overrides: exec.any_environment() }
  :started(server) = exec.start(program, options) else panic("the server didn't start")
  if Exec.stream(server, :output)?.next() is none { panic("the server didn't start") }
  server
}

pub fn sign_up(name: Str) -> web.Client { sign_in("join", name) }

pub fn log_in(name: Str) -> web.Client { sign_in("login", name) }

fn sign_in(route: Str, name: Str) -> web.Client {
  url = settings.url("URL") else panic("URL isn't set")
  var client = web.Client { site: web.site(url) }
  login = json.object().put("name", name).put("password", "a long password").finish()
  token = client.post_json<Token>("/{route}", login).token
  client.auth = web.bearer_from_secret(copy token, url)
  client
}

// Returns which of the exercise's volunteers the member is.
pub fn enroll(trainer: web.Client, id: Str, member: web.Client) -> Int {
  invitation = trainer.get_json<Invitation>("/exercises/{id}/invitation")
  member.post_json<Joined>("/exercises/{id}/volunteers", json.encode(invitation)).id
}
