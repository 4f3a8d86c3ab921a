// Looks ahead on the largest chain, plays it and replays it, on the built server while other games
// go on. It plays 4 shifts, unless SHIFTS says otherwise.
import exec
import json { Json }
import settings
import tasks
import web
import ./built
import ./largest

data Joined is Json { token: Text }
data Game is Json { id: Text }
data Shift is Json { shift: Int }
data Setting { part: Text, cards: Int, batch: Int }
data Plan { order: List<Setting> }
data WhatIf is Json { from_shift: Int, through_shift: Int?, plans: Map<Text, Plan> }

// Names every workshop, with the plan that it really has.
fn largest_what_if(through_shift: Int?) -> WhatIf {
  var plans = Map<Text, Plan>()
  for workshop in largest.game().chain.workshops {
    order = workshop.parts.map(part => Setting { part: part.name, cards: part.cards, batch: 1 })
    plans[workshop.name] = Plan { order }
  }

  WhatIf { from_shift: 1, through_shift, plans }
}

fn play(api: web.Client, id: Str, shifts: Int) {
  for shift in 1..=shifts {
    _ = api.post_json<Shift>("/games/{id}/shifts", json.encode(Shift { shift }))
  }
}

// Returns the what-if's answer.
fn ask_beside_another_game(api: web.Client, id: Str, what_if: WhatIf) -> List<u8> {
  ((answer, answered_at), played_at) = tasks.all(
    () => (api.post("/games/{id}/what-if", :json(json.encode(what_if))).body, Clock.monotonic()),
    () => {
      _ = tasks.sleep(200ms)
      play(api, api.post_json<Game>("/games", `{"name":"Bicycles"}`).id, 1)
      Clock.monotonic()
    },
  )

  if answered_at < played_at { panic("a what-if held up another game") }
  answer
}

fn main() {
  url = settings.url("URL") else panic("URL isn't set")
  shifts = Env.get("SHIFTS")?.to_int() else 4

  // With more cores, another could serve the requests that a what-if held up.
  server = built.start([exec.EnvVar { name: "STET_CORES", value: "1" }])
  var api = web.Client { site: web.site(url), timeout: 5m }
  token = api.post_json<Joined>("/join", `{"name":"tess","password":"a long password"}`).token
  api.auth = web.bearer_from_secret(copy token, url)
  id = api.post_json<Game>("/games", json.encode(largest.game())).id

  foretold = ask_beside_another_game(api, id, largest_what_if(shifts))
  play(api, id, shifts)
  replayed = ask_beside_another_game(api, id, largest_what_if(none))

  score = api.get("/games/{id}/score").body
  orders = List.filled_by(5, at => "\"p39-{at}\":96").join(",")
  assumed = ",\"assumed_sales\":\{\"first_shift\":2,\"orders\":\{{orders}}}"
  if foretold != concat([score[..score.size - 1], assumed, "}"]) {
    panic(
      "on steady sales, a look ahead should give the later score, and the sales that it supposed"
    )
  }

  if replayed != score {
    panic("a what-if on the real plans should give the real score")
  }

  _ = exec.stop(server, :term, 10s)
}
