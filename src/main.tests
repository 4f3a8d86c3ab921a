// These tests run the real server on a simulated network, disk and clock.
import json { Json }
import server/access_test { Customer }
import server/request_search
import server/scenarios { Reply, TestClient, kill, start }
import server/two_worlds
import ./chain { Chain, PartId }
import ./floor { Floor }
import ./layout { Layout, Orders }
import ./ripple { Tenths }
import ./samples { Drawn, Scale, Sketch }
import ./shift { Report }
import ./scenes/bodies { GameBody, PartBody, game_on, knife_game, plan_json, tool_game }
import ./scenes/replies { assumed_sales, score_in }
import ./scenes/steps {
  Class, knife_class, new_game, path_of, post_game, run_shift, run_shifts, seat, set_plan, sign_up,
  what_if, with_server,
}

test "a score and a what-if hide the sales to come, and strangers get neither" with scenarios {
  with_server(() => {
    (tess, eve) = (sign_up("tess"), sign_up("eve"))
    (game, other) = (
      new_game(tess, tool_game(), shifts_run: 2),
      new_game(tess, tool_game([6, 12, 40]), shifts_run: 2),
    )
    expect tess.get("{game}/score").body == tess.get("{other}/score").body
    for from_shift in 1..=3 {
      for cards in [1, 6, 41] {
        plans: List<(Text, Text)> = [("forge", plan_json([("blank", cards, 1)]))]
        expect what_if(tess, game, from_shift, plans).body
          == what_if(tess, other, from_shift, plans).body
        expect what_if(eve, game, from_shift, plans).status() == 404
      }
    }

    expect eve.get("{game}/score").status() == 404
  })
}

fn set_drawn_plans(trainer: TestClient, game: Str, drawn: Drawn, plans_number: Int) {
  for (workshop, plan) in named_plans(drawn, plans_number) {
    expect set_plan(trainer, game, workshop, plan).status() == 200
  }
}

// Runs one more shift of a drawn game, on the plans that are drawn for `plans_number`.
fn run_on_drawn_plans(trainer: TestClient, game: Str, drawn: Drawn, plans_number: Int) {
  set_drawn_plans(trainer, game, drawn, plans_number)
  expect run_shift(trainer, game, trainer.get(game).int_at("shifts_run") + 1).status() == 201
}

fn named_plans(drawn: Drawn, plans_number: Int) -> List<(Text, Text)> {
  plans = drawn.plans(plans_number)
  List.filled_by(plans.size, id => {
    order = plans[id].order.map(setting => {
      (drawn.chain.parts[setting.part].name[..], Int(setting.cards), Int(setting.batch))
    })

    ("w{id}", plan_json(order))
  })
}

// The drawn chain, with no change in its sales once this many shifts have run.
fn with_sales_held(drawn: Drawn, shifts_run: Int) -> Layout {
  var cut_short = copy drawn.layout
  for edit workshop in cut_short.workshops {
    for edit part in workshop.parts { part.sales = part.sales.first_items(max(1, shifts_run)) }
  }

  cut_short
}

test "of any two games that part ways, each one's what-if is the other's score" (sketch: Sketch)
    with scenarios {
  set_time_limit(120s)
  drawn = sketch.draw(each(Scale.all), most_workshops: 4)
  with_server(() => {
    tess = sign_up("tess")
    body = game_on(drawn.layout)
    (game, other) = (new_game(tess, body), new_game(tess, body))
    for plans_number in [1, 2, 2] { run_on_drawn_plans(tess, game, drawn, plans_number) }
    for plans_number in [1, 3, 3] { run_on_drawn_plans(tess, other, drawn, plans_number) }
    kill()
    start([])

    expect what_if(tess, game, 2, named_plans(drawn, 3)).body == tess.get("{other}/score").body
    expect what_if(tess, other, 2, named_plans(drawn, 2)).body == tess.get("{game}/score").body
    expect what_if(tess, game, 1, []).body == tess.get("{game}/score").body
  })
}

test "a what-if foretells any game whose sales stay as they are" (
  sketch: Sketch,
  shifts_run: ShiftsRun,
) with scenarios {
  set_time_limit(120s)
  drawn = sketch.draw(each(Scale.all), most_workshops: 4)
  with_server(() => {
    tess = sign_up("tess")
    game = new_game(tess, game_on(with_sales_held(drawn, shifts_run)))
    for plans_number in 1..=shifts_run { run_on_drawn_plans(tess, game, drawn, plans_number) }
    set_drawn_plans(tess, game, drawn, 4)

    (second, third) = (shifts_run + 2, shifts_run + 3)
    near = what_if(tess, game, second, named_plans(drawn, 5), through: second)
    far = what_if(tess, game, second, named_plans(drawn, 5), through: third)
    for plans_number in [4, 5] { run_on_drawn_plans(tess, game, drawn, plans_number) }
    expect tess.get("{game}/score").body == score_in(near)
    _ = run_shift(tess, game, third)
    expect tess.get("{game}/score").body == score_in(far)
  })
}

data SalesShown is Json { first_shift: Int, orders: Map<Text, Orders> }

// The drawn chain, with its sales replaced by those that a what-if showed.
fn with_sales_shown(drawn: Drawn, shown: SalesShown) -> Layout {
  var supposed = copy drawn.layout
  for id, workshop in drawn.chain.workshops {
    for at, part in workshop.parts {
      edit listed = supposed.workshops[id].parts[at]
      listed.sales =
        List.filled_by(shown.first_shift - 1, shift => drawn.chain.parts[part].orders_in(shift + 1))
      listed.sales.push(shown.orders.get(listed.name) else 0)
    }
  }

  supposed
}

test "any what-if comes true, on the real sales or else on those that it shows" (
  sketch: Sketch,
  shifts_run: ShiftsRun,
) with scenarios {
  set_time_limit(120s)
  drawn = sketch.draw(each(Scale.all), most_workshops: 4)
  with_server(() => {
    tess = sign_up("tess")
    game = new_game(tess, game_on(drawn.layout), shifts_run)
    known = max(1, shifts_run)
    for through in known..=known + 2 {
      answer = what_if(tess, game, 1, [], through)
      shown = assumed_sales(answer).map(text => json.decode_strict<SalesShown>(text))
      layout = shown.map(sales => with_sales_shown(drawn, sales)) else drawn.layout
      twin = new_game(tess, game_on(layout), shifts_run: through)
      expect score_in(answer) == tess.get("{twin}/score").body

      // It owns up to a guess even when that's right, and names only parts that have orders.
      expect shown?.first_shift == if through > known { some(known + 1) } else { none }
      for name, orders in (shown else continue).orders {
        expect orders > 0 and drawn.chain.find_part(name) is not none
      }
    }
  })
}

// The bins of a part that go into one shift's orders.
fn bins_ordered(built: Chain, part: PartId, number: Int) -> Int {
  var bins = built.parts[part].orders_in(number)
  for user, other in built.parts {
    for need in other.needs {
      if need.part == part { bins += need.bins * bins_ordered(built, user, number) }
    }
  }

  bins
}

fn highest_less_lowest(figures: [Int]) -> Int {
  sorted = figures.sorted()
  sorted[sorted.size - 1] - sorted[0]
}

// `real` and `held` are the reports of two plays of one game, with its own sales and with shift
// 1's.
fn expect_ripple(debrief: Reply, built: Chain, real: [Report], held: [Report]) {
  for at in 0..built.workshops.size {
    stage = "ripple.upstream.{at}"
    id = built.find_workshop(debrief.text_at("{stage}.workshop")) else panic("it's in the chain")
    parts = built.workshops[id].parts
    made = real.map(report => parts.sum(part => report.parts[part].made))
    steady = held.map(report => parts.sum(part => report.parts[part].made))
    expect debrief.json_at("{stage}.made") == json.encode(made)
    expect debrief.json_at("{stage}.made_if_steady") == json.encode(steady)

    change = highest_less_lowest(List.filled_by(made.size, i => made[i] - steady[i]))
    sales = highest_less_lowest(
      List.filled_by(made.size, i => parts.sum(part => bins_ordered(built, part, i + 1)))
    )
    expected = if debrief.json_at("{stage}.sales_swing_percent") == "0.0" {
      "null"
    } else {
      Tenths.units((20 * change + sales) / (2 * sales)).text()
    }

    expect debrief.json_at("{stage}.amplification") == expected
  }
}

data WhenShown { shift: Int, minute: Int }
data BinShown { workshop: Text, part: Text, card: Int, emptied: WhenShown, wanted: WhenShown }
data MissShown { part: Text, minute: Int, began_at: Text, cause: Text, empty_bins: List<BinShown> }
data MissesShown is Json { misses: List<MissShown> }

// `report` is from a play of the game that had no steady floor beside it.
fn expect_misses(debrief: Reply, built: Chain, report: Report) {
  expected = report.misses.map(miss => {
    empty_bins = miss.bins.map(bin => BinShown {
      workshop: built.workshops[built.parts[bin.part].maker].name,
      part: built.parts[bin.part].name,
      card: bin.card,
      emptied: WhenShown { shift: bin.emptied_at / 480, minute: bin.emptied_at % 480 },
      wanted: WhenShown { shift: bin.wanted_at / 480, minute: bin.wanted_at % 480 },
    })

    MissShown {
      part: empty_bins[0].part,
      minute: empty_bins[0].wanted.minute,
      began_at: empty_bins[empty_bins.size - 1].workshop,
      cause: miss.cause.name,
      empty_bins,
    }
  })

  expect json.decode<MissesShown>(debrief.body).misses == expected
  for id, workshop in built.workshops {
    expect debrief.int_at("workshops.{id}.misses_begun_here")
      == expected.count(miss => miss.began_at == workshop.name)
  }
}

// `alone` and `report` are from a play of the game that had no steady floor beside it.
fn expect_real_game(client: TestClient, game: Str, built: Chain, alone: Floor, report: Report) {
  debrief = client.get("{game}/shifts/{client.get(game).int_at("shifts_run")}")
  expect debrief.int_at("misses.size") == report.misses.size
  for id, workshop in built.workshops {
    board = client.get("{game}/workshops/{workshop.name}")
    for at, part in workshop.parts {
      expect debrief.int_at("workshops.{id}.stock.{at}.closing") == report.parts[part].closing_stock

      deck = alone.loops[part]
      for (name, place) in [
        ("free", deck.free),
        ("in_work", deck.in_work),
        ("shipping", deck.shipping),
        ("stocked", deck.stocked),
        ("returning", deck.returning),
      ] {
        expect board.json_at("cards.{built.parts[part].name}.{name}")
          == json.encode(place.map(card => card.number))
      }
    }
  }
}

type FewOrders = Int where 0 <= it <= 30

test "any game's ripple sets it against the same game on steady sales, and leaves it as it was" (
  sketch: Sketch,
  sales: [FewOrders; 4],
) with scenarios {
  set_time_limit(120s)
  drawn = sketch.draw(each(Scale.all), most_workshops: 6)  // `bins_ordered` follows every path.
  var layout = copy drawn.layout
  if drawn.scale is :small {
    layout.workshops[layout.workshops.size - 1].parts[0].sales = sales.map(orders => orders)
    if sales.all(orders => orders == 0) { return }  // A chain that sells nothing is refused.
  }

  built = layout.to_chain()
  var held = copy built
  for edit part in held.parts { part.sales.truncate(1) }

  with_server(() => {
    tess = sign_up("tess")
    game = new_game(tess, game_on(layout))

    var real_floor = shift.opening_floor(built, layout.starting_plans(built))
    var held_floor = copy real_floor, real = List<Report>(), steady = List<Report>()
    for number in 1..=4 {
      plans = drawn.plans(number / 2)  // They change before each shift but the third.
      set_drawn_plans(tess, game, drawn, number / 2)
      real.push(shift.run(edit real_floor, built, plans))
      steady.push(shift.run(edit held_floor, held, plans))
      run_shifts(tess, game, number, number)
      debrief = tess.get("{game}/shifts/{number}")
      expect_ripple(debrief, built, real, steady)
      expect_misses(debrief, built, real[number - 1])
      expect_real_game(tess, game, built, real_floor, real[number - 1])
    }
  })
}

test "players can't see how sales will change" with scenarios {
  with_server(() => {
    Class { game, tess, ann, .. } = knife_class(sales: [8, 477])
    _ = run_shift(tess, game, 1)
    expect ann.get(game).int_at("workshops.1.parts.0.opening_sales") == 8
    expect not ann.get(game).json_at("workshops").contains("477")
    expect not ann.get("{game}/shifts/1").body.contains("477")
  })
}

// Nobody is shown a game's later sales, but `two_worlds` needs someone who can tell its worlds
// apart. So Tess also plays a game of her own on these sales to its end. Returns the class's game.
fn game_and_its_twin(tess: TestClient, sales: [Int]) -> Reply {
  body = knife_game(60, sales)
  _ = new_game(tess, body, shifts_run: 3)
  post_game(tess, body)
}

test "nothing that a player is sent depends on the sales of shifts that haven't run"
    with scenarios {
  set_time_limit(5m)
  two_worlds.run(with_server, worlds => {
    (tess, ann) = (sign_up("tess"), sign_up("ann"))
    created = worlds.secretly_either(
      owner: tess,
      outsiders: [ann],
      () => game_and_its_twin(tess, [16, 2, 477]),
      () => game_and_its_twin(tess, [16]),
    )

    game = path_of(created)
    expect seat(tess, game, "shop", ann) == 201
    expect run_shift(tess, game, 1).status() == 201

    expect set_plan(ann, game, "shop", plan_json([("knife", 3, 4)])).status() == 400
    expect set_plan(ann, game, "shop", plan_json([("knife", 5, 2)])).status() == 200
    expect what_if(ann, game, 1, [("forge", plan_json([("blade", 6, 1)]))]).status() == 200
    expect what_if(ann, game, 2, []).status() == 400
    expect what_if(ann, game, 2, [("forge", plan_json([("blade", 6, 1)]))], through: 3).status()
      == 200
    worlds.also_get(
      ["workshops/forge", "shifts/1", "shifts/2", "score"].map(path => "{game}/{path}")
    )
  })
}

type ShiftsRun = Int where 0 <= it <= 3

// Returns each reply that someone in this game can get by reading, without the game's id.
fn all_replies(client: TestClient, game: Str, drawn: Drawn) -> List<Text> {
  paths = [copy game, "{game}/score"]
    + drawn.chain.workshops.map(workshop => "{game}/workshops/{workshop.name}")
    + List.filled_by(6, number => "{game}/shifts/{number}")
  paths.map(path => client.get(path).body.replace(game.trim_prefix("/games/"), ""))
    + List.filled_by(5, number => what_if(client, game, number, named_plans(drawn, 1)).body)
    + List.filled_by(5, through => what_if(client, game, 1, named_plans(drawn, 1), through).body)
}

test "two games that differ only in sales to come look the same" (
  sketch: Sketch,
  shifts_run: ShiftsRun,
) with scenarios {
  set_time_limit(120s)
  drawn = sketch.draw(each(Scale.all), most_workshops: 6)
  with_server(() => {
    tess = sign_up("tess")
    replies = [copy drawn.layout, with_sales_held(drawn, shifts_run)].map(layout => {
      all_replies(tess, new_game(tess, game_on(layout), shifts_run), drawn)
    })

    expect replies[0] == replies[1]
  })
}

// Makes one game and its people. The tests below find each route by themselves.
fn set_up_customer(name: Str) -> Customer {
  trainer = sign_up(name)
  (player, leaver) = (sign_up("{name}-player"), sign_up("{name}-leaver"))
  var body = GameBody {
    ..knife_game(60, [16]),
    name: "{name}'s knives",
    time_zone: "Europe/Paris",
    first_day: "2027-03-02",
  }

  edit shop = body.workshop(1)
  shop.name = "{name}-shop"
  shop.parts[0] = PartBody {
    ..shop.parts[0],
    name: "{name}-knife",
    stock_price: 4.0,
    miss_price: 100.0,
  }

  game = new_game(trainer, body)
  expect seat(trainer, game, "forge", player) == 201
  expect seat(trainer, game, "{name}-shop", leaver) == 201
  expect set_plan(player, game, "forge", plan_json([("blade", 2, 2)])).status() == 200
  expect run_shift(trainer, game, 1).status() == 201
  expect player.get("{game}/shifts/1").status() == 200
  expect player.get("{game}/score").status() == 200
  (blades, knives) = (plan_json([("blade", 4, 1)]), plan_json([("{name}-knife", 4, 1)]))
  expect what_if(player, game, 1, [("forge", blades)]).status() == 200
  expect what_if(player, game, 1, [("forge", blades), ("{name}-shop", knives)]).status() == 200
  expect what_if(player, game, 2, [("forge", blades)], through: 3).status() == 200
  Customer {
    people: [trainer, player],
    leavers: [(leaver, trainer.new_request("DELETE", "{game}/workshops/{name}-shop/manager", ""))],
  }
}

test "each route keeps games apart" with scenarios {
  set_time_limit(5m)

  // An invitation is meant to work for whoever is given it.
  access_test.run(with_server, set_up_customer, [:shared_input("POST /seats", "code")])
}

// This fails if a generated request breaks a rule in state.stet, causes a panic or gets a 500.
test "no sequence of requests breaks a rule" (seed: request_search.Seed) with scenarios {
  request_search.run(with_server, seed, set_up_customer)
}
