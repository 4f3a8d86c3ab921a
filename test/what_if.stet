// Looks ahead on the largest chain, plays it and replays it, on the built server while other games
// go on. It plays 4 shifts, unless SHIFTS says otherwise.
import exec
import json { Json }
import tasks
import web
import ./built { create_game, run_shifts, sign_in }
import ./largest

data Setting { part: Text, cards: Int, batch: Int }
data Plan { order: List<Setting> }
data WhatIf is Json { from_shift: Int, through_shift: Int?, plans: Map<Text, Plan> }

data AssumedSales is Json { first_shift: Int, orders: Map<Text, Int> }

// Names every workshop, with the plan that it really has.
fn largest_what_if(through_shift: Int?) -> WhatIf {
  var plans = Map<Text, Plan>()
  for workshop in largest.game().chain.workshops {
    order = workshop.parts.map(part => Setting { part: part.name, cards: part.cards, batch: 1 })
    plans[workshop.name] = Plan { order }
  }

  WhatIf { from_shift: 1, through_shift, plans }
}

// Returns the what-if's answer.
fn ask_beside_another_game(api: web.Client, id: Str, what_if: WhatIf) -> List<u8> {
  ((answer, answered_at), played_at) = tasks.all(
    () => (api.post("/games/{id}/what-if", :json(json.encode(what_if))).body, Clock.monotonic()),
    () => {
      _ = tasks.sleep(200ms)
      run_shifts(api, create_game(api, `{"name":"Bicycles"}`), 1, 1)
      Clock.monotonic()
    },
  )

  if answered_at < played_at { panic("a what-if held up another game") }
  answer
}

fn main() {
  shifts = Env.get("SHIFTS")?.to_int() else 4

  // With more cores, another could serve the requests that a what-if held up.
  server = built.start([exec.EnvVar { name: "STET_CORES", value: "1" }])
  api = sign_in(:join, "tess", timeout: 5m)
  id = create_game(api, json.encode(largest.game()))

  foretold = ask_beside_another_game(api, id, largest_what_if(shifts))
  run_shifts(api, id, 1, shifts)
  replayed = ask_beside_another_game(api, id, largest_what_if(none))

  score = api.get("/games/{id}/score").body
  orders = Map.of([0, 1, 2, 3, 4], at => ("p39-{at}", 96))
  var expected = json.decode<Map<Text, json.RawJson>>(score)
  expected["assumed_sales"] = json.encode_raw(AssumedSales { first_shift: 2, orders })
  if foretold != json.encode(expected).bytes {
    panic(
      "on steady sales, a look ahead should give the later score, and the sales that it supposed"
    )
  }

  if replayed != score {
    panic("a what-if on the real plans should give the real score")
  }

  _ = exec.stop(server, :term, 10s)
}
