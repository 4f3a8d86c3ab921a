// Nobody learns the sales of shifts that haven't run.
import server/scenarios { Reply, TestClient }
import server/two_worlds
import ../samples { Drawn, Scale, Sketch }
import ./bodies { drawn_game, knife_game, plan_json, tool_game }
import ./drawing { ShiftsRun, named_plans, with_sales_held }
import ./steps {
  new_game, path_of, post_game, run_shift, seat, set_plan, sign_up, what_if, with_server,
}

with scenarios

// Nobody is shown a game's later sales, but `two_worlds` needs someone who can tell its worlds
// apart. So Tess also plays a game of her own on these sales to its end. Returns the class's game.
fn game_and_its_twin(tess: TestClient, sales: [Int]) -> Reply {
  body = knife_game(60, sales)
  _ = new_game(tess, body, shifts_run: 3)
  post_game(tess, body)
}

// Returns each reply that someone in this game can get by reading, without the game's id.
fn all_replies(client: TestClient, game: Str, drawn: Drawn) -> List<Text> {
  paths = [copy game, "{game}/score"]
    + drawn.chain.workshops.map(workshop => "{game}/workshops/{workshop.name}")
    + List.filled_by(6, number => "{game}/shifts/{number}")
  paths.map(path => client.get(path).body.replace(game.trim_prefix("/games/"), ""))
    + List.filled_by(5, number => what_if(client, game, number, named_plans(drawn, 1)).body)
    + List.filled_by(5, through => what_if(client, game, 1, named_plans(drawn, 1), through).body)
}

test "a score and a what-if hide the sales to come, and strangers get neither" {
  with_server(() => {
    (tess, eve) = (sign_up("tess"), sign_up("eve"))
    (game, other) = (
      new_game(tess, tool_game(), shifts_run: 2),
      new_game(tess, tool_game([6, 12, 40]), shifts_run: 2),
    )
    expect tess.get("{game}/score").body == tess.get("{other}/score").body
    for from_shift in 1..=3 {
      for cards in [1, 6, 41] {
        plans: List<(Text, Text)> = [("forge", plan_json([("blank", cards, 1)]))]
        expect what_if(tess, game, from_shift, plans).body
          == what_if(tess, other, from_shift, plans).body
        expect what_if(eve, game, from_shift, plans).status() == 404
      }
    }

    expect eve.get("{game}/score").status() == 404
  })
}

test "nothing that a player is sent depends on the sales of shifts that haven't run" {
  set_time_limit(5m)
  two_worlds.run(with_server, worlds => {
    (tess, ann) = (sign_up("tess"), sign_up("ann"))
    created = worlds.secretly_either(
      owner: tess,
      outsiders: [ann],
      () => game_and_its_twin(tess, [16, 2, 477]),
      () => game_and_its_twin(tess, [16]),
    )

    game = path_of(created)
    expect seat(tess, game, "shop", ann) == 201
    expect run_shift(tess, game, 1).status() == 201

    expect set_plan(ann, game, "shop", plan_json([("knife", 3, 4)])).status() == 400
    expect set_plan(ann, game, "shop", plan_json([("knife", 5, 2)])).status() == 200
    expect what_if(ann, game, 1, [("forge", plan_json([("blade", 6, 1)]))]).status() == 200
    expect what_if(ann, game, 2, []).status() == 400
    expect what_if(ann, game, 2, [("forge", plan_json([("blade", 6, 1)]))], through: 3).status()
      == 200
    worlds.also_get(
      ["workshops/forge", "shifts/1", "shifts/2", "score"].map(path => "{game}/{path}")
    )
  })
}

test "two games that differ only in sales to come look the same" (
  sketch: Sketch,
  shifts_run: ShiftsRun,
) {
  set_time_limit(120s)
  drawn = sketch.draw(each(Scale.all), most_workshops: 6)
  with_server(() => {
    tess = sign_up("tess")
    replies = [copy drawn.layout, with_sales_held(drawn, shifts_run)].map(layout => {
      all_replies(tess, new_game(tess, drawn_game(layout), shifts_run), drawn)
    })

    expect replies[0] == replies[1]
  })
}
