// Replays the largest chain on the built server, while another game goes on. It plays 4 shifts,
// unless SHIFTS says otherwise.
import exec
import json { Json }
import settings
import tasks
import web
import ./built
import ./largest

data Joined is Json { token: Text }
data Game is Json { id: Text }
data Shift is Json { shift: Int }
data Setting { part: Text, cards: Int, batch: Int }
data Plan { order: List<Setting> }
data WhatIf is Json { from_shift: Int, plans: Map<Text, Plan> }

// Names every workshop, with the plan that it really has.
fn largest_what_if() -> WhatIf {
  var plans = Map<Text, Plan>()
  for workshop in largest.game().chain.workshops {
    order = workshop.parts.map(part => Setting { part: part.name, cards: part.cards, batch: 1 })
    plans[workshop.name] = Plan { order }
  }

  WhatIf { from_shift: 1, plans }
}

// Returns the new game's id.
fn play(api: web.Client, new_game: json.Whole, shifts: Int) -> Text {
  id = api.post_json<Game>("/games", new_game).id
  for shift in 1..=shifts {
    _ = api.post_json<Shift>("/games/{id}/shifts", json.encode(Shift { shift }))
  }

  id
}

fn main() {
  url = settings.url("URL") else panic("URL isn't set")
  shifts = Env.get("SHIFTS")?.to_int() else 4

  // With more cores, another could serve the requests that a what-if held up.
  server = built.start([exec.EnvVar { name: "STET_CORES", value: "1" }])
  var api = web.Client { site: web.site(url), timeout: 5m }
  token = api.post_json<Joined>("/join", `{"name":"tess","password":"a long password"}`).token
  api.auth = web.bearer_from_secret(copy token, url)
  id = play(api, json.encode(largest.game()), shifts)

  ((replayed, answered_at), played_at) = tasks.all(
    () => {
      answer = api.post("/games/{id}/what-if", :json(json.encode(largest_what_if())))
      (answer.body, Clock.monotonic())
    },
    () => {
      _ = tasks.sleep(200ms)
      _ = play(api, `{"name":"Bicycles"}`, 1)
      Clock.monotonic()
    },
  )

  if answered_at < played_at { panic("a what-if held up another game") }
  if replayed != api.get("/games/{id}/score").body {
    panic("a what-if on the real plans should give the real score")
  }

  _ = exec.stop(server, :term, 10s)
}
