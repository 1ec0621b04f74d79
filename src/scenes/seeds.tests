// The seeds that a trainer may choose, and those that are drawn at random.
import server/scenarios
import ../main { with_server }
import ./steps { new_exercise, played_out, sign_up }

test "a seed has up to 53 bits, and the debrief shows it exactly" with scenarios {
  with_server(() => {
    ann = sign_up("ann")
    for seed in ["0", "4294967296", "9007199254740991"] {
      created = ann.post("/exercises", `{"title":"Drill","pace":"workshop","seed":` + seed + "}")
      expect created.status() == 201
      expect played_out(ann, "/exercises/{created.text_at("id")}").json_at("seed") == seed
    }

    for seed in ["9007199254740992", "-1"] {
      refused = ann.post("/exercises", `{"title":"Drill","seed":` + seed + "}")
      expect refused.status() == 400 and refused.text_at("field") == "seed"
    }
  })
}

test "each of a random seed's 53 bits is drawn, and the seed gives the same exercise again"
    with scenarios {
  with_server(() => {
    ann = sign_up("ann")
    body = `{"title":"Drill","pace":"workshop","households_per_village":3}`
    var ever_set = 0, always_set = -1
    for number in 0..20 {
      exercise = "/exercises/{ann.post("/exercises", body).text_at("id")}"
      debrief = played_out(ann, exercise)
      seed = debrief.int_at("seed")
      ever_set |= seed
      always_set &= seed
      if number == 0 {
        again = new_exercise(ann, seed: seed)
        expect played_out(ann, again).body == debrief.body
        expect ann.get(again).json_at("households") == ann.get(exercise).json_at("households")
        for hour in 1..=8 {
          expect ann.get("{again}/hours/{hour}").body == ann.get("{exercise}/hours/{hour}").body
        }
      }
    }

    expect ever_set == (1 << 53) - 1 and always_set == 0
  })
}

test "each of a seed's 53 bits shapes the union" with scenarios {
  with_server(() => {
    ann = sign_up("ann")
    seeds = [3] + List.filled_by(53, bit => 3 ^ (1 << bit))
    unions = seeds.map(seed => ann.get(new_exercise(ann, seed: seed)).json_at("households"))
    expect Set.of(unions).size == seeds.size
  })
}
