// Invitations, and who manages each workshop.
import tasks
import server/scenarios { wait }
import ./steps { Class, invite, knife_class, new_game, seat, sign_up, with_server }

with scenarios

test "the trainer gives each player one workshop" {
  with_server(() => {
    Class { game, tess, ann, bo } = knife_class()
    expect bo.get(game).text_at("workshops.0.manager") == "ann"
    expect ann.get("/games").text_at("games.0.workshop") == "forge"
    expect tess.get("/games").json_at("games.0.is_trainer") == "true"

    expect invite(tess, game, "forge").status() == 409
    expect invite(tess, game, "canteen").status() == 404
    expect invite(ann, game, "shop").status() == 403 and ann.delete(game).status() == 403

    other = new_game(tess)
    expect seat(tess, other, "mill", ann) == 201 and seat(tess, other, "paint", ann) == 409
  })
}

test "a trainer can take one seat, and a code that's refused still works for someone else" {
  with_server(() => {
    (tess, ann) = (sign_up("tess"), sign_up("ann"))
    game = new_game(tess, shifts_run: 2)
    expect seat(tess, game, "mill", tess) == 201
    listed = tess.get("/games")
    expect listed.int_at("games.size") == 1 and listed.json_at("games.0.is_trainer") == "true"
    expect listed.text_at("games.0.workshop") == "mill"

    code = invite(tess, game, "paint").body
    refused = tess.post("/seats", code)
    expect refused.status() == 409 and refused.text_at("error") == "already_seated"
    seated = ann.post("/seats", code)
    expect seated.status() == 201 and seated.text_at("workshop") == "paint"
  })
}

test "only a workshop's latest invitation works" {
  with_server(() => {
    (tess, ann) = (sign_up("tess"), sign_up("ann"))
    game = new_game(tess)
    (first, second) = (invite(tess, game, "paint"), invite(tess, game, "paint"))
    expect ann.post("/seats", first.body).status() == 404
    expect ann.post("/seats", second.body).text_at("workshop") == "paint"
  })
}

test "a player who leaves or is removed no longer sees the game" {
  with_server(() => {
    Class { game, tess, ann, bo } = knife_class()
    forge = "{game}/workshops/forge/manager"
    expect bo.delete(forge).status() == 403
    expect ann.delete(forge).status() == 204
    expect ann.get(game).status() == 404 and ann.get("/games").int_at("games.size") == 0

    expect bo.delete("/me").status() == 204
    wait(1m)
    expect tess.get(game).json_at("workshops.1.manager") == "null"
    expect tess.delete("{game}/workshops/shop/manager").status() == 404
  })
}

test "when two players use one invitation at once, one gets the workshop" {
  with_server(() => {
    (tess, players) = (sign_up("tess"), [sign_up("ann"), sign_up("bo")])
    code = invite(tess, new_game(tess), "mill").body
    statuses =
      simulate(only: [], () => tasks.map_index(2, i => players[i].post("/seats", code).status()))
    expect statuses.sorted() == [201, 404]
  })
}
