// These tests run the real server on a simulated network, disk and clock.
import server/access_test { Customer }
import server/request_search
import server/scenarios { TestClient, anonymous, as_user, day, kill, start, wait }

fn with_server(scenario: fn()) { scenarios.run(main, scenario) }

fn sign_up(name: Str) -> TestClient {
  as_user(name).with_login(anonymous().post("/join", "name={name}&password={name}+password", :form))
}

// Returns the path of a new game on the bicycle chain.
fn new_game(trainer: TestClient) -> Text {
  id = trainer.post("/games", `{"name":"March"}`).text_at("id")
  "/games/{id}"
}

test "a game is created once for each idempotency key, even across a crash" with scenarios {
  with_server(() => {
    tess = sign_up("tess").with_header("idempotency-key", "k")
    id = tess.post("/games", `{"name":"March"}`).text_at("id")
    kill()
    start([])
    expect tess.post("/games", `{"name":"March"}`).text_at("id") == id
  })
}

test "a game is shown to its trainer until it's deleted, and never to a stranger" with scenarios {
  with_server(() => {
    (tess, eve) = (sign_up("tess"), sign_up("eve"))
    game = new_game(tess)
    shown = tess.get(game)
    expect shown.int_at("shifts") == 20 and shown.int_at("workshops.size") == 6
    expect shown.json_at("workshops.4.parts.0.needs") == `{"rim":1,"hub":1}`
    expect eve.get(game).status() == 404 and eve.delete(game).status() == 404
    expect tess.delete(game).status() == 204 and tess.get(game).status() == 404
  })
}

// A forge that takes `minutes` for each blade, and a shop that turns them into knives.
fn knife_game(minutes: Int, sales: Str) -> Text {
  """
    \{"name": "Knives", "shifts": 3, "chain": \{"workshops": [
      \{"name": "forge", "parts": [\{"name": "blade", "minutes_per_bin": {minutes}, "cards": 3}]},
      \{"name": "shop", "parts": [
        \{"name": "knife", "minutes_per_bin": 5, "cards": 3, "needs": \{"blade": 1},
          "sales": {sales}}]}]}}
    """
}

test "a trainer can bring their own chain, and is told what's wrong with it" with scenarios {
  with_server(() => {
    tess = sign_up("tess")
    expect tess.post("/games", knife_game(10, "[8]")).text_at("workshops.1.name") == "shop"

    refused = tess.post("/games", knife_game(10, "[8]").replace(`"blade": 1`, `"handle": 1`))
    expect refused.status() == 400
    expect refused.text_at("field") == "chain.workshops[1].parts[0].needs"
    expect tess.post("/games", knife_game(0, "[8]")).text_at("field")
      == "chain.workshops[0].parts[0].minutes_per_bin"
  })
}

test "an old session needs the password to delete the account" with scenarios {
  with_server(() => {
    ann = sign_up("ann")
    wait(day)
    expect ann.delete("/me").status() == 403
    expect ann.call("DELETE", "/me", `{"password":"ann password"}`).status() == 204
  })
}

// Makes one game and its people. The tests below find each route by themselves.
fn set_up_customer(name: Str) -> Customer {
  trainer = sign_up(name)
  _ = trainer.post("/games", knife_game(60, "[16]").replace("Knives", "{name}'s knives"))
  Customer { people: [trainer] }
}

test "each route keeps games apart" with scenarios {
  set_time_limit(5m)
  access_test.run(with_server, set_up_customer)
}

// This fails if a generated request breaks a rule in state.stet, causes a panic or gets a 500.
test "no sequence of requests breaks a rule" (seed: request_search.Seed) with scenarios {
  request_search.run(with_server, seed, set_up_customer)
}
