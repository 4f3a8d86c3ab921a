// These tests run the real server on a simulated network, disk and clock.
import server/access_test { Customer }
import server/request_search
import server/scenarios { Reply, TestClient }
import server/two_worlds
import ./samples { Drawn, Scale, Sketch }
import ./scenes/bodies { GameBody, PartBody, game_on, knife_game, plan_json, tool_game }
import ./scenes/drawing { ShiftsRun, named_plans, with_sales_held }
import ./scenes/steps {
  Class, knife_class, new_game, path_of, post_game, run_shift, seat, set_plan, sign_up, what_if,
  with_server,
}

test "a score and a what-if hide the sales to come, and strangers get neither" with scenarios {
  with_server(() => {
    (tess, eve) = (sign_up("tess"), sign_up("eve"))
    (game, other) = (
      new_game(tess, tool_game(), shifts_run: 2),
      new_game(tess, tool_game([6, 12, 40]), shifts_run: 2),
    )
    expect tess.get("{game}/score").body == tess.get("{other}/score").body
    for from_shift in 1..=3 {
      for cards in [1, 6, 41] {
        plans: List<(Text, Text)> = [("forge", plan_json([("blank", cards, 1)]))]
        expect what_if(tess, game, from_shift, plans).body
          == what_if(tess, other, from_shift, plans).body
        expect what_if(eve, game, from_shift, plans).status() == 404
      }
    }

    expect eve.get("{game}/score").status() == 404
  })
}

test "players can't see how sales will change" with scenarios {
  with_server(() => {
    Class { game, tess, ann, .. } = knife_class(sales: [8, 477])
    _ = run_shift(tess, game, 1)
    expect ann.get(game).int_at("workshops.1.parts.0.opening_sales") == 8
    expect not ann.get(game).json_at("workshops").contains("477")
    expect not ann.get("{game}/shifts/1").body.contains("477")
  })
}

// Nobody is shown a game's later sales, but `two_worlds` needs someone who can tell its worlds
// apart. So Tess also plays a game of her own on these sales to its end. Returns the class's game.
fn game_and_its_twin(tess: TestClient, sales: [Int]) -> Reply {
  body = knife_game(60, sales)
  _ = new_game(tess, body, shifts_run: 3)
  post_game(tess, body)
}

test "nothing that a player is sent depends on the sales of shifts that haven't run"
    with scenarios {
  set_time_limit(5m)
  two_worlds.run(with_server, worlds => {
    (tess, ann) = (sign_up("tess"), sign_up("ann"))
    created = worlds.secretly_either(
      owner: tess,
      outsiders: [ann],
      () => game_and_its_twin(tess, [16, 2, 477]),
      () => game_and_its_twin(tess, [16]),
    )

    game = path_of(created)
    expect seat(tess, game, "shop", ann) == 201
    expect run_shift(tess, game, 1).status() == 201

    expect set_plan(ann, game, "shop", plan_json([("knife", 3, 4)])).status() == 400
    expect set_plan(ann, game, "shop", plan_json([("knife", 5, 2)])).status() == 200
    expect what_if(ann, game, 1, [("forge", plan_json([("blade", 6, 1)]))]).status() == 200
    expect what_if(ann, game, 2, []).status() == 400
    expect what_if(ann, game, 2, [("forge", plan_json([("blade", 6, 1)]))], through: 3).status()
      == 200
    worlds.also_get(
      ["workshops/forge", "shifts/1", "shifts/2", "score"].map(path => "{game}/{path}")
    )
  })
}

// Returns each reply that someone in this game can get by reading, without the game's id.
fn all_replies(client: TestClient, game: Str, drawn: Drawn) -> List<Text> {
  paths = [copy game, "{game}/score"]
    + drawn.chain.workshops.map(workshop => "{game}/workshops/{workshop.name}")
    + List.filled_by(6, number => "{game}/shifts/{number}")
  paths.map(path => client.get(path).body.replace(game.trim_prefix("/games/"), ""))
    + List.filled_by(5, number => what_if(client, game, number, named_plans(drawn, 1)).body)
    + List.filled_by(5, through => what_if(client, game, 1, named_plans(drawn, 1), through).body)
}

test "two games that differ only in sales to come look the same" (
  sketch: Sketch,
  shifts_run: ShiftsRun,
) with scenarios {
  set_time_limit(120s)
  drawn = sketch.draw(each(Scale.all), most_workshops: 6)
  with_server(() => {
    tess = sign_up("tess")
    replies = [copy drawn.layout, with_sales_held(drawn, shifts_run)].map(layout => {
      all_replies(tess, new_game(tess, game_on(layout), shifts_run), drawn)
    })

    expect replies[0] == replies[1]
  })
}

// Makes one game and its people. The tests below find each route by themselves.
fn set_up_customer(name: Str) -> Customer {
  trainer = sign_up(name)
  (player, leaver) = (sign_up("{name}-player"), sign_up("{name}-leaver"))
  var body = GameBody {
    ..knife_game(60, [16]),
    name: "{name}'s knives",
    time_zone: "Europe/Paris",
    first_day: "2027-03-02",
  }

  edit shop = body.workshop(1)
  shop.name = "{name}-shop"
  shop.parts[0] = PartBody {
    ..shop.parts[0],
    name: "{name}-knife",
    stock_price: 4.0,
    miss_price: 100.0,
  }

  game = new_game(trainer, body)
  expect seat(trainer, game, "forge", player) == 201
  expect seat(trainer, game, "{name}-shop", leaver) == 201
  expect set_plan(player, game, "forge", plan_json([("blade", 2, 2)])).status() == 200
  expect run_shift(trainer, game, 1).status() == 201
  expect player.get("{game}/shifts/1").status() == 200
  expect player.get("{game}/score").status() == 200
  (blades, knives) = (plan_json([("blade", 4, 1)]), plan_json([("{name}-knife", 4, 1)]))
  expect what_if(player, game, 1, [("forge", blades)]).status() == 200
  expect what_if(player, game, 1, [("forge", blades), ("{name}-shop", knives)]).status() == 200
  expect what_if(player, game, 2, [("forge", blades)], through: 3).status() == 200
  Customer {
    people: [trainer, player],
    leavers: [(leaver, trainer.new_request("DELETE", "{game}/workshops/{name}-shop/manager", ""))],
  }
}

test "each route keeps games apart" with scenarios {
  set_time_limit(5m)

  // An invitation is meant to work for whoever is given it.
  access_test.run(with_server, set_up_customer, [:shared_input("POST /seats", "code")])
}

// This fails if a generated request breaks a rule in state.stet, causes a panic or gets a 500.
test "no sequence of requests breaks a rule" (seed: request_search.Seed) with scenarios {
  request_search.run(with_server, seed, set_up_customer)
}
