// The two servers that the tests in scenes/ run, on a simulated network, disk and clock. They're
// here because they need main.stet's private functions.
import json
import random
import server/scenarios
import server/verbs { Verbs }
import ./exercise { Exercise }
import ./household { HouseholdId }
import ./invent
import ./storm { Storm }

// The real one.
pub fn with_server(scene: fn()) { scenarios.run(main, scene) }

// No request can change an exercise's secrets and leave the rest, since a seed sets both. So this
// serves the real routes and two more. One plants an exercise with the secrets that a seed gives,
// and the other lets its trainer see that the two worlds really differ.
pub fn with_planting_server(scene: fn()) { scenarios.run(planting_server, scene) }

fn planting_server() -> u8 {
  serve_with_planting() catch _ { return 1 }
  0
}

fn serve_with_planting() {
  with saved_state.Store = database.open() {
    http.serve(
      "127.0.0.1",
      8090,
      http.Config {},
      sign_in,
      http.coded_errors,
      add_planting_routes,
      store: database.upkeep(),
    )
  }
}

fn add_planting_routes(edit router: http.Router<Text>) {
  add_routes(edit router)
  router.write("POST /planted/:seed", plant)
  router.read("GET /exercises/:id/seed", show_seed)
}

fn plant(caller: http.SignedIn<Text>, request: http.Request, seed: u32) -> http.Response {
  var scenario = invent.scenario(1, 3), rng = random.new(seed)
  for edit path in scenario.union.paths { path.floods_in = rng.between(4, 8) }
  for edit household in scenario.households {
    household.doubt = rng.between(2, 6)
    household.trusts = [HouseholdId(rng.below(18))]
    household.relatives = if seed == 1 { none } else { HouseholdId(rng.below(18)) }
  }

  database.write(request, caller, (state, tx) => {
    fresh = Exercise("Drill", tx.user_id, "code", seed, 3, :workshop)
    id = tx.new_id()
    state.add(id, Exercise { ..fresh, storm: Storm(scenario.union, scenario.households) })
    http.json(201, json.object().put("id", id).finish())
  })
}

fn show_seed(caller: http.SignedIn<Text>, request: http.Request, id: Str) -> http.Response {
  seed = database.read(
    request,
    state => access.trained_exercise(state, access.viewer_for(caller), id).seed,
  )
  http.json(200, json.object().put("seed", seed).finish())
}
