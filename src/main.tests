// These tests find every route by themselves, and try it on the real server. The tests of each
// subject are in scenes/.
import server/access_test { Customer }
import server/request_search
import server/scenarios
import ./scenes/bodies { GameBody, PartBody, knife_game, plan_json }
import ./scenes/steps { new_game, run_shift, seat, set_plan, sign_up, what_if, with_server }

// Makes one game and its people.
fn set_up_customer(name: Str) -> Customer {
  trainer = sign_up(name)
  (player, leaver) = (sign_up("{name}-player"), sign_up("{name}-leaver"))
  var body = GameBody {
    ..knife_game(60, [16]),
    name: "{name}'s knives",
    time_zone: "Europe/Paris",
    first_day: "2027-03-02",
  }

  edit shop = body.workshop(1)
  shop.name = "{name}-shop"
  shop.parts[0] = PartBody {
    ..shop.parts[0],
    name: "{name}-knife",
    stock_price: 4.0,
    miss_price: 100.0,
  }

  game = new_game(trainer, body)
  expect seat(trainer, game, "forge", player) == 201
  expect seat(trainer, game, "{name}-shop", leaver) == 201
  expect set_plan(player, game, "forge", plan_json([("blade", 2, 2)])).status() == 200
  expect run_shift(trainer, game, 1).status() == 201
  expect player.get("{game}/shifts/1").status() == 200
  expect player.get("{game}/score").status() == 200
  (blades, knives) = (plan_json([("blade", 4, 1)]), plan_json([("{name}-knife", 4, 1)]))
  expect what_if(player, game, 1, [("forge", blades)]).status() == 200
  expect what_if(player, game, 1, [("forge", blades), ("{name}-shop", knives)]).status() == 200
  expect what_if(player, game, 2, [("forge", blades)], through: 3).status() == 200
  Customer {
    people: [trainer, player],
    leavers: [(leaver, trainer.new_request("DELETE", "{game}/workshops/{name}-shop/manager", ""))],
  }
}

test "each route keeps games apart" with scenarios {
  set_time_limit(5m)

  // An invitation is meant to work for whoever is given it.
  access_test.run(with_server, set_up_customer, [:shared_input("POST /seats", "code")])
}

// This fails if a generated request breaks a rule in state.stet, causes a panic or gets a 500.
test "no sequence of requests breaks a rule" (seed: request_search.Seed) with scenarios {
  request_search.run(with_server, seed, set_up_customer)
}
