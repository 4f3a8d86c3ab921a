// Starts the built server on data from the last version that had no prices. There Tess has run two
// of a game's three shifts. Its forge makes a blank (50 minutes, 1 card), and its shop a tool (5
// minutes, 2 cards, 1 blank, sales of 6, 12 and 12).
import exec
import io
import json { Json }
import web
import ./built { Game, error_code, sign_in }

const old_data = embed "before_prices/"

data Games is Json { games: List<Game> }
data Score is Json { cost: Int, by_shift: List<Int> }

fn main() {
  io.make_folders("data")
  for (name, bytes) in old_data { io.save("data/{name}", bytes) }

  server = built.start()
  api = sign_in(:login, "tess")
  id = api.get_json<Games>("/games").games[0].id

  // If the last shift is overdue, the night's job may run it first. The score shows that it ran.
  _ = api.send("/games/{id}/shifts", post(`{"shift":3}`))
  if api.get_json<Score>("/games/{id}/score") != (Score { cost: 303, by_shift: [2, 101, 200] }) {
    panic("an old game should carry on, and be scored at 1 and 50")
  }

  for body in [`{"from_shift":1,"plans":{}}`, `{"from_shift":1,"through_shift":3,"plans":{}}`] {
    :response(refused) =
      api.send("/games/{id}/what-if", post(body)) else panic("a what-if got no answer")
    if refused.status != 409 or error_code(refused) != "no_history" {
      panic("a what-if on an old game should get 409, no_history")
    }
  }

  _ = exec.stop(server, :term, 10s)
}

fn post(body: Str) -> web.Request {
  web.Request { method: "POST", body: :bytes("application/json", body) }
}
