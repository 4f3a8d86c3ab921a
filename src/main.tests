// These tests run the real server on a simulated network, disk and clock.
import server/access_test { Customer }
import server/request_search
import server/scenarios { TestClient, anonymous, as_user, day, kill, start, wait }

fn with_server(scenario: fn()) { scenarios.run(main, scenario) }

fn sign_up(name: Str) -> TestClient {
  as_user(name).with_login(anonymous().post("/join", "name={name}&password={name}+password", :form))
}

test "a game is created once for each idempotency key, even across a crash" with scenarios {
  with_server(() => {
    tess = sign_up("tess").with_header("idempotency-key", "k")
    id = tess.post("/games", `{"name":"March"}`).text_at("id")
    kill()
    start([])
    expect tess.post("/games", `{"name":"March"}`).text_at("id") == id
  })
}

test "an old session needs the password to delete the account" with scenarios {
  with_server(() => {
    ann = sign_up("ann")
    wait(day)
    expect ann.delete("/me").status() == 403
    expect ann.call("DELETE", "/me", `{"password":"ann password"}`).status() == 204
  })
}

fn set_up_customer(name: Str) -> Customer { Customer { people: [sign_up(name)] } }

// This fails if a generated request breaks a rule in state.stet, causes a panic or gets a 500.
test "no sequence of requests breaks a rule" (seed: request_search.Seed) with scenarios {
  request_search.run(with_server, seed, set_up_customer)
}
