// What a trainer or a volunteer does in a scene. `exercise` is its path, as in /exercises/ID.
import json
import server/scenarios { Reply, TestClient, anonymous, as_user }

pub fn sign_up(name: Str) -> TestClient {
  as_user(name).with_login(anonymous().post("/join", "name={name}&password={name}+password", :form))
}

pub fn new_exercise(
  trainer: TestClient,
  title: Str = "Drill",
  pace: Str = "workshop",
  seed: Int = 1,
) -> Text {
  body = json.object()
    .put("title", title)
    .put("pace", pace)
    .put("seed", seed)
    .put("households_per_village", 3)
  "/exercises/{trainer.post("/exercises", body.finish()).text_at("id")}"
}

pub fn invitation(trainer: TestClient, exercise: Str) -> Text {
  trainer.get("{exercise}/invitation").body
}

pub fn enroll(trainer: TestClient, exercise: Str, volunteer: TestClient) -> Reply {
  volunteer.post("{exercise}/volunteers", invitation(trainer, exercise))
}

// Ann trains, and Bo is her volunteer.
pub fn small_team(pace: Str = "workshop", seed: Int = 1) -> (TestClient, TestClient, Text) {
  (ann, bo) = (sign_up("ann"), sign_up("bo"))
  exercise = new_exercise(ann, pace: pace, seed: seed)
  expect enroll(ann, exercise, bo).status() == 201
  (ann, bo, exercise)
}

pub fn plan(volunteer: TestClient, exercise: Str, hour: Int, stops: Str) -> Reply {
  volunteer.put("{exercise}/hours/{hour}/round", `{"stops":[` + stops + "]}")
}

pub fn play(trainer: TestClient, exercise: Str, hour: Int) -> Reply {
  trainer.post("{exercise}/hours/{hour}/play", "")
}

// Plays a workshop to landfall, and returns its debrief. Each of `rounds` is a volunteer, the hour
// in which they plan it, and its stops.
pub fn played_out(
  trainer: TestClient,
  exercise: Str,
  rounds: [(TestClient, Int, Text)] = [],
) -> Reply {
  for hour in 1..=8 {
    for (volunteer, planned_in, stops) in rounds {
      if planned_in == hour {
        expect plan(volunteer, exercise, hour, stops).status() == 204
      }
    }

    expect play(trainer, exercise, hour).status() == 200
  }

  trainer.get("{exercise}/debrief")
}

// Each ends with a comma, so a stop has to follow.
pub fn waits(turns: Size) -> Text { `{"do":"wait"},`.repeat(turns) }

pub fn visits(households: [Int]) -> Text {
  households.map(id => json.object().put("do", "visit").put("household", id).finish()).join(",")
}

// The lines of an hour's report that have `word` in them, each as in "3:20 bo warns …".
pub fn reported(member: TestClient, exercise: Str, hour: Int, word: Str = "") -> List<Text> {
  report = member.get("{exercise}/hours/{hour}")
  lines = List.filled_by(report.int_at("events.size"), at => {
    "{hour}:{report.int_at("events.{at}.minute").zero_pad(2)} {report.text_at("events.{at}.text")}"
  })

  lines.filter(line => line.contains(word))
}
