// Joining, logging in and out, and deleting an account.
import json
import server/scenarios { Reply, anonymous, as_user, day, wait }
import ./steps { new_game, seat, sign_up, with_server }

with scenarios

fn log_in(name: Str, password: Str) -> Reply {
  anonymous().post("/login", json.object().put("name", name).put("password", password).finish())
}

test "logging out ends just that session" {
  with_server(() => {
    first = sign_up("ann")
    second = as_user("ann").with_login(log_in("ann", "ann password"))
    expect second.post("/logout", "").status() == 204
    expect second.get("/games").status() == 401 and first.get("/games").status() == 200
  })
}

test "a wrong password is refused, and so is a name that's taken" {
  with_server(() => {
    _ = sign_up("ann")
    wrong = log_in("ann", "another password")
    expect wrong.status() == 401 and wrong.text_at("error") == "bad_password"

    again = anonymous().post("/join", `{"name":"ann","password":"another password"}`)
    expect again.status() == 409 and again.text_at("error") == "taken"
  })
}

test "an old session needs the password to delete the account" {
  with_server(() => {
    ann = sign_up("ann")
    wait(day)
    expect ann.delete("/me").status() == 403
    expect ann.call("DELETE", "/me", `{"password":"ann password"}`).status() == 204
  })
}

test "a trainer's games go with their account, even one that they play in" {
  with_server(() => {
    (tess, ann) = (sign_up("tess"), sign_up("ann"))
    game = new_game(tess, shifts_run: 2)
    expect seat(tess, game, "mill", tess) == 201 and seat(tess, game, "paint", ann) == 201
    expect tess.delete("/me").status() == 204

    wait(1s)
    expect ann.get(game).status() == 404 and ann.get("/games").int_at("games.size") == 0
  })
}
