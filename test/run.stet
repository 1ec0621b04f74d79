// Plays the largest exercise that the limits allow on the built server, with real sockets and
// files.
import exec
import json { Json }
import unix
import web
import ./built_server { Summaries, Summary, enroll, sign_up, start }

data Headcount is Json { at_home: Int, on_path: Int, in_shelter: Int }
data Counted is Json { residents: Headcount }
data Timed is Json { timetable: List<json.RawJson> }
data Team is Json { volunteers: List<Timed> }

const volunteer_count = 50
const village_count = 6
const shelter_count = 3
const household_count = 120
const stops_per_round = 30
const exercise_count = 200
const largest = `{"title":"Drill","pace":"workshop","seed":1,"households_per_village":20}`

// Once households have left, most of these stops are skipped, which makes the longest log.
fn round_for(volunteer: Int) -> Text {
  stops = List.filled_by(stops_per_round, stop => {
    json.object()
      .put("do", "visit")
      .put("household", (volunteer * 7 + stop) % household_count)
      .finish()
  })

  `{"stops":[` + stops.join(",") + "]}"
}

// Megaphones in every village direct most homes in every turn, which is the most that can be heard.
fn directing_round_for(volunteer: Int) -> Text {
  stops = List.filled_by(stops_per_round, stop => {
    shelter = village_count + (volunteer + stop) % shelter_count
    if volunteer % 2 == 0 {
      json.object()
        .put("do", "megaphone")
        .put("place", volunteer / 2 % village_count)
        .put("shelter", shelter)
        .finish()
    } else {
      json.object()
        .put("do", "visit")
        .put("household", (volunteer * 7 + stop) % household_count)
        .put("shelter", shelter)
        .finish()
    }
  })

  `{"stops":[` + stops.join(",") + "]}"
}

// Short walks on high ground fill every turn to landfall, so the timetable seeks the most ways.
fn walking_round_for(volunteer: Int) -> Text {
  stops = List.filled_by(stops_per_round, stop => {
    json.object().put("do", "walk").put("place", 7 + (volunteer + stop) % 2).finish()
  })

  `{"stops":[` + stops.join(",") + "]}"
}

fn total(count: Headcount) -> Int { count.at_home + count.on_path + count.in_shelter }

// Plays a new exercise to landfall, and returns its id.
fn play(trainer: web.Client, volunteers: [web.Client], round_of: fn(Int) -> Text) -> Text {
  id = trainer.post_json<Summary>("/exercises", largest).id
  for volunteer in volunteers { _ = enroll(trainer, id, volunteer) }

  population = total(trainer.get_json<Counted>("/exercises/{id}").residents)
  for hour in 1..=8 {
    for number, volunteer in volunteers {
      plan = web.Request { method: "PUT", body: :json(round_of(number)) }
      _ = volunteer.request("/exercises/{id}/hours/{hour}/round", plan)
    }

    team = trainer.get_json<Team>("/exercises/{id}").volunteers
    if team.count(each => each.timetable.size == stops_per_round) != volunteer_count {
      panic("a stop has no entry in its timetable")
    }

    _ = trainer.request("/exercises/{id}/hours/{hour}/play", web.Request { method: "POST" })
    if total(trainer.get_json<Counted>("/exercises/{id}").residents) != population {
      panic("someone is missing")
    }
  }

  id
}

fn main() {
  var server = start(), volunteers = List<web.Client>()
  trainer = sign_up("trainer")
  for number in 0..volunteer_count { volunteers.push(sign_up("volunteer{number}")) }
  ids = [play(trainer, volunteers, round_for), play(trainer, volunteers, directing_round_for)]
  _ = play(trainer, volunteers, walking_round_for)

  for _ in ids.size + 1..exercise_count { _ = trainer.post_json<Summary>("/exercises", largest) }
  debriefs = ids.map(id => trainer.get("/exercises/{id}/debrief").body)
  for debrief in debriefs {
    if json.decode<Counted>(debrief).residents.in_shelter == 0 { panic("nobody reached shelter") }
  }

  // It's all really on the disk.
  _ = exec.stop(server, :kill, 0s)
  server = start()
  for at, id in ids {
    if trainer.get("/exercises/{id}/debrief").body != debriefs[at] {
      panic("a debrief has changed")
    }
  }

  if trainer.get_json<Summaries>("/exercises").exercises.size != exercise_count {
    panic("an exercise is lost")
  }

  // On Windows, :term is a kill.
  stopped = exec.stop(server, :term, 10s)
  if stopped is not :exited(0) and Process.system() is not :windows {
    panic("the server didn't stop cleanly")
  }
}
